// Casting a real company, from the command line.
import server/scenarios { CommandResult, run_command, write_file }
import ./main { prints, refuses, with_tool }

pub const touring_company: Str = embed "../examples/company.txt"

test "the company in README.md is cast as it shows" with scenarios {
  expected = """
    The company of 4 needs 2 more actors to play 8 roles, with a changing gap of 25 words.

    Actor    Roles
    Priya    QUEEN
    Tom      FIRST GUARD, COOK
    Sam Lee  MARA
    Kim      BOY
    +1       SECOND GUARD, DUKE
    +2       FERRYMAN

    Tightest costume changes (2 of 2):
    Words  Actor  Off as        At line  On as  At line
       97  Tom    FIRST GUARD        12  COOK        33
       97  +1     SECOND GUARD       12  DUKE        33

    The script has 2 warnings. See `doubling check`.
    """
  with_tool(() => {
    write_file("company", touring_company)
    expect run_command("cast ferry --gap 25 --company company")
      == CommandResult { ..prints(expected), exit_code: 1 }
  })
}

const runaways = """
  [LOVERS = Ann, Bob]
  [Her Majesty = Queen]
  SCENE 1
  [Enter Queen and Guard]
  QUEEN: Find them, and bring them back.
  GUARD: At once.
  [Exit Guard]
  QUEEN: Nobody runs from my house.
  [Exit]
  SCENE 2
  [Enter Ann]
  ANN: He is late again.
  [Enter Bob]
  BOB: I came by the river.
  [Exit Ann]
  BOB: And I leave by the road, it seems.
  [Exit]
  SCENE 3
  [Enter Cook]
  COOK: The soup is cold.
  [Exit]
  """

fn cast_runaways(company: Str, gap: Int = 3) -> CommandResult {
  write_file("company", company)
  run_command("cast - --gap {gap} --company company", input: runaways)
}

test "a company is cast by name, with the most time to change" with scenarios {
  company = """
    Priya: plays Queen; at most 1
    Tom: plays Bob
    Sam Lee
    """
  expected = """
    The company of 3 can play 5 roles, with a changing gap of 3 words.

    Actor    Roles
    Priya    QUEEN
    Tom      GUARD, BOB
    Sam Lee  ANN, COOK

    Tightest costume changes (2 of 2):
    Words  Actor    Off as  At line  On as  At line
        8  Sam Lee  ANN          15  COOK        19
        9  Tom      GUARD         7  BOB         13
    """
  with_tool(() => { expect cast_runaways(company) == prints(expected) })
}

test "new actors are added where the company falls short, and the exit code is 1" with scenarios {
  company = """
    Priya: At most 1; plays her majesty
    Tom: never Lovers
    """
  expected = """
    The company of 2 needs 2 more actors to play 5 roles, with a changing gap of 3 words.

    Actor  Roles
    Priya  QUEEN
    Tom    GUARD, COOK
    +1     ANN
    +2     BOB

    Tightest costume changes (1 of 1):
    Words  Actor  Off as  At line  On as  At line
       22  Tom    GUARD         7  COOK        19
    """
  with_tool(() => {
    expect cast_runaways(company) == CommandResult { ..prints(expected), exit_code: 1 }
  })
}

test "a tight change that plays has fixed is listed, and doesn't excuse another" with scenarios {
  company = """
    Sam: plays Ann
    Tom: plays Guard
    Priya: plays Bob, Queen
    """
  expected = """
    The company of 3 can play 5 roles, with a changing gap of 3 words.

    Actor  Roles
    Sam    ANN
    Tom    GUARD, COOK
    Priya  QUEEN, BOB

    Tightest costume changes (2 of 2):
    Words  Actor  Off as  At line  On as  At line
        4  Priya  QUEEN         9  BOB         13
       22  Tom    GUARD         7  COOK        19
    """
  with_tool(() => { expect cast_runaways(company) == prints(expected) })
}

test "an actor whom no role suits is listed with none" with scenarios {
  company = """
    # Spring tour

    Priya: only Queen, Bob
    Tom: plays Ann; only guard, cook
    Lee: only Lovers; never Bob
    Kim: only COOK
    """
  expected = """
    The company of 4 can play 5 roles, with a changing gap of 3 words.

    Actor  Roles
    Priya  QUEEN, BOB
    Tom    GUARD, ANN
    Lee    -
    Kim    COOK

    Tightest costume changes (2 of 2):
    Words  Actor  Off as  At line  On as  At line
        4  Priya  QUEEN         9  BOB         13
        5  Tom    GUARD         7  ANN         11
    """
  with_tool(() => { expect cast_runaways(company) == prints(expected) })
}

test "a company file that can't be obeyed is refused, with the line and the reason" with scenarios {
  (conditions, gap, reason) = each(
    ("plays Lovers", 3, "Priya plays ANN and BOB, which can't be doubled: together at line 13"),
    (
      "plays Queen, Bob",
      5,
      "Priya plays QUEEN and BOB, which can't be doubled: 4 words, from line 9 to 13",
    ),
    ("never BUTLER", 3, "the script has no role BUTLER"),
    ("plays Cook", 3, "Priya plays COOK, and so does Tom on line 1"),
    ("plays Bob; never Lovers", 3, "Priya plays BOB, which is also under \"never\""),
    (
      "at most 1; plays Queen, Bob",
      3,
      "Priya plays 2 roles, which is more than \"at most\" allows",
    ),
  )
  first = if conditions == "plays Cook" { "Tom: plays Cook" } else { "Tom" }
  with_tool(() => {
    expect cast_runaways("{first}\nPriya: {conditions}\n", gap)
      == refuses("the company file, line 2: {reason}")
  })
}

test "a company file that can't be read, or has no actors, is refused" with scenarios {
  with_tool(() => {
    write_file("latin", [0xe9])
    expect run_command("cast ferry --company latin") == refuses("the company file isn't UTF-8 text")
    expect run_command("cast ferry --company x") == refuses("\"x\": no such file or folder")
    expect cast_runaways(each("", "# Nobody yet\n \n")) == refuses("the company file has no actors")
  })
}

test "a company file can't send commands to the terminal" with scenarios {
  control = each("\u{1b}c", "\u{7}", "\u{9b}2J")
  with_tool(() => {
    shown = cast_runaways(each("Tom{control}: plays Guard, Cook", "Al: never Tom{control}"))
    text = shown.stdout + shown.stderr
    expect text.contains("Tom")
      and text.char_list().all(c => c == '\n' or not c.is_unsafe_to_print())
  })
}

pub const search_party = """
  [Mrs Pepper = Cook]
  SCENE 1
  [Enter Queen, First Guard and Second Guard]
  QUEEN: Find them, and bring them back.
  FIRST GUARD: At once.
  SECOND GUARD: We go.
  [Exeunt]
  SCENE 2
  [Enter Ann]
  ANN: He is late again.
  [Enter Bob]
  BOB: I came by the river.
  [Exit Ann]
  BOB: And I leave by the road, it seems.
  [Exit]
  SCENE 3
  [Enter Cook]
  COOK: The soup is cold.
  [Exit]
  """

test "a company line that has lost its colon is refused" with scenarios {
  with_tool(() => {
    write_file("company", "Priya: plays Queen\nTom plays Bob\n")
    expect run_command("cast - --gap 3 --company company", input: search_party)
      == refuses("the company file, line 2: a name can't contain \"plays\": a colon may be missing")
  })
}
