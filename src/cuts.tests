import server/scenarios { CommandResult, run_command, write_file }
import ./company { search_party, touring_company }
import ./main { prints, refuses, with_tool }
import ./play { Play }

// The words that are left in a script once its guards are cut.
fn words_left(text: Str) -> Int {
  parsed = Play("[WATCH = First Guard, Second Guard] [EVERYBODY HERE = Watch, Ann]\n{text}")
  cut = parsed.names.roles_called("Watch") else panic("it's defined")
  without_lines(parsed.beats, parsed.roles.size, cut).sum(beat => beat.words)
}

test "a cut role's words are gone, on stage or off, however many lines they take" {
  label = each("FIRST GUARD", "FIRST GUARD (off)", "FIRST GUARD and SECOND GUARD", "WATCH")
  expect words_left("ANN: a\n{label}: b c\nd [Ann sits] e\nANN: f") == 2
}

test "a speech stays if any of its speakers does" {
  label = each("ANN and FIRST GUARD", "WATCH and ANN (off)", "EVERYBODY HERE")
  expect words_left("{label}: a b") == 2
}

test "a speech by ALL goes when only cut roles are on stage" {
  expect words_left("[Enter the Watch]\nALL: a b") == 0
  expect words_left("[Enter Ann and First Guard]\nALL: a [Exit Ann] b c") == 1
  expect words_left("ALL: a b\nFIRST GUARD: c") == 0
}

test "a speech by ALL stays if someone else could speak it" {
  text = each(
    "[Enter Ann and the Watch]\nALL: a b",
    "[Enter Ann and the Watch] [She goes out]\nALL: a b",
    "[Enter the Watch]\nALL (off): a b",
    "ALL: a b",
  )
  expect words_left(text) == 2
}

test "the cut in README.md is cast as it shows" with scenarios {
  expected = """
    The company of 4 needs 1 more actor to play 6 roles, with a changing gap of 25 words.

    Actor    Roles
    Priya    QUEEN
    Tom      FIRST GUARD, COOK
    Sam Lee  MARA
    Kim      DUKE
    +1       FERRYMAN

    Cut: SECOND GUARD, BOY

    Tightest costume changes (1 of 1):
    Words  Actor  Off as       At line  On as  At line
       97  Tom    FIRST GUARD       12  COOK        33

    The script has 2 warnings. See `doubling check`.
    """
  with_tool(() => {
    write_file("company", touring_company)
    expect run_command("cast ferry --gap 25 --company company --cut \"Boy, Second Guard\"")
      == CommandResult { ..prints(expected), exit_code: 1 }
  })
}

fn cut_from_party(roles: Str, company: Str? = none) -> CommandResult {
  var command = "cast - --gap 3 --cut '{roles}'"
  if company is some(text) {
    write_file("company", text)
    command.add(" --company company")
  }

  run_command(command, input: search_party)
}

test "a cut role gets no actor, and is listed below those who do" with scenarios {
  expected = """
    2 actors can play 4 roles, with a changing gap of 3 words.

    Actor  Roles
        1  QUEEN, BOB
        2  ANN, COOK

    Cut: FIRST GUARD, SECOND GUARD

    Tightest costume changes (2 of 2):
    Words  Actor  Off as  At line  On as  At line
        4      1  QUEEN         7  BOB         11
        8      2  ANN          13  COOK        17
    """
  with_tool(() => {
    expect cut_from_party("Guards") == prints(expected)
    expect run_command(
      "cast - --gap 3 --cut 'second guard' --cut 'first guard'",
      input: search_party,
    ) == prints(expected)
  })
}

test "a cut may use second names and groups, and a role counts once" with scenarios {
  expected = """
    2 actors can play 3 roles, with a changing gap of 3 words.

    Actor  Roles
        1  QUEEN, BOB
        2  ANN

    Cut: FIRST GUARD, SECOND GUARD, COOK

    Tightest costume changes (1 of 1):
    Words  Actor  Off as  At line  On as  At line
        4      1  QUEEN         7  BOB         11
    """
  with_tool(() => {
    expect cut_from_party("mrs pepper, SECOND GUARD,guards") == prints(expected)
  })
}

test "a company file may name a cut role under never" with scenarios {
  expected = """
    The company of 2 can play 4 roles, with a changing gap of 3 words.

    Actor  Roles
    Priya  QUEEN, BOB
    Tom    ANN, COOK

    Cut: FIRST GUARD, SECOND GUARD

    Tightest costume changes (2 of 2):
    Words  Actor  Off as  At line  On as  At line
        4  Priya  QUEEN         7  BOB         11
        8  Tom    ANN          13  COOK        17
    """
  with_tool(() => {
    expect cut_from_party("Guards", "Priya: plays Queen\nTom: never Guards\n") == prints(expected)
  })
}

test "a company file may name a cut role under only, and may still fall short" with scenarios {
  company = "Priya: plays Queen; at most 1\nTom: only Ann, Cook, Second Guard\n"
  expected = """
    The company of 2 needs 1 more actor to play 5 roles, with a changing gap of 3 words.

    Actor  Roles
    Priya  QUEEN
    Tom    ANN, COOK
    +1     FIRST GUARD, BOB

    Cut: SECOND GUARD

    Tightest costume changes (2 of 2):
    Words  Actor  Off as       At line  On as  At line
        4  +1     FIRST GUARD        7  BOB         11
        8  Tom    ANN               13  COOK        17
    """
  with_tool(() => {
    expect cut_from_party("Second Guard", company)
      == CommandResult { ..prints(expected), exit_code: 1 }
  })
}

test "a cut role under plays is refused, with the line and the role" with scenarios {
  with_tool(() => {
    expect cut_from_party("Cook", "Priya: plays Queen\nTom: plays Mrs Pepper\n")
      == refuses("the company file, line 2: Tom plays COOK, which is cut")
    expect cut_from_party("Second Guard", "Tom: plays Guards")
      == refuses("the company file, line 1: Tom plays SECOND GUARD, which is cut")
  })
}

test "a cut that can't be made is refused" with scenarios {
  (roles, message) = each(
    ("Cook, Hamlet", "--cut: the script has no role Hamlet"),
    ("", "--cut: the list of roles is empty"),
    (" \u{a0}", "--cut: the list of roles is empty"),
    ("Cook,", "--cut: a comma needs a role on each side"),
    ("Cook, ,Ann", "--cut: a comma needs a role on each side"),
    ("Queen, Guards, Ann, Bob, Cook", "--cut leaves no roles"),
  )
  with_tool(() => { expect cut_from_party(roles) == refuses(message) })
}

const messenger = """
  [Enter Ann and Bob]
  ANN: Good night. [Exeunt]
  [Enter Messenger]
  MESSENGER: I bring news of the war. [Exit]
  [Enter Bob]
  BOB: Too late. [Exit]
  [Enter Cy]
  CY: Good morning. [Exit]
  """

test "a cut role's words give nobody time to change" with scenarios {
  tighter = """
    2 actors can play 3 roles, with a changing gap of 2 words.

    Actor  Roles
        1  ANN, CY
        2  BOB

    Cut: MESSENGER

    Tightest costume changes (1 of 1):
    Words  Actor  Off as  At line  On as  At line
        2      1  ANN           2  CY           7
    """
  too_tight = "Tom plays ANN and CY, which can't be doubled: 2 words, from line 2 to 7"
  with_tool(() => {
    expect run_command("cast - --gap 2 --cut Messenger", input: messenger) == prints(tighter)
    expect run_command("cast - --gap 3 --cut Messenger", input: messenger).stdout
      .starts_with("3 actors can play 3 roles")

    write_file("company", "Tom: plays Ann, Cy\nKim\nAl")
    expect run_command("cast - --gap 3 --company company", input: messenger).exit_code == 0
    expect run_command("cast - --gap 3 --company company --cut Messenger", input: messenger)
      == refuses("the company file, line 1: {too_tight}")
  })
}

test "cutting a silent crowd leaves the group of that name, and the warnings" with scenarios {
  input = "[Enter Guards] [Enter First Guard]\nSCENE 2"
  expected = """
    1 actor can play 1 role, with a changing gap of 300 words.

    Actor  Roles
        1  FIRST GUARD

    Cut: GUARDS

    The script has 2 warnings. See `doubling check`.
    """
  with_tool(() => {
    expect run_command("cast - --cut guards", input: input) == prints(expected)
  })
}
