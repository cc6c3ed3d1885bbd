// Each command, run by the real main on a simulated machine. The tests of one subject, such as
// exits or a company, are in that subject's file, and use the helpers here.
import tasks
import server/scenarios { CommandResult, run_command, start_command, write_file }

const ferry: Str = embed "../examples/ferry.txt"

pub fn with_tool(scene: fn()) {
  scenarios.run(main, autostart: false, files: [("ferry", ferry)], scene)
}

pub fn prints(text: Str) -> CommandResult { CommandResult { stdout: "{text}\n" } }

pub fn refuses(message: Str) -> CommandResult {
  CommandResult { exit_code: 2, stderr: "doubling: {message}\n" }
}

// Whether `pairs` lets one actor play the two roles, even with no gap.
pub fn may_double(input: Str, one: Str, other: Str) -> Bool {
  rows = run_command("pairs - --gap 0 --all", input: input).stdout
    .lines()
    .map(row => row.words().list().join(" "))
  answer = rows
      .filter_map(row => row.strip_prefix("{one} {other} ") else row.strip_prefix("{other} {one} "))
      .first()
    else panic("both are roles")
  answer.starts_with("yes")
}

test "cast shares out the roles, and lists the tightest changes" with scenarios {
  expected = """
    5 actors can play 8 roles, with a changing gap of 25 words.

    Actor  Roles
        1  QUEEN, DUKE
        2  MARA
        3  FIRST GUARD, COOK
        4  SECOND GUARD, BOY
        5  FERRYMAN

    Tightest costume changes (2 of 3):
    Words  Actor  Off as        At line  On as  At line
       53      4  SECOND GUARD       12  BOY         22
       97      1  QUEEN              12  DUKE        33

    The script has 2 warnings. See `doubling check`.
    """
  with_tool(() => {
    expect run_command("cast ferry --gap 25 --changes 2") == prints(expected)
  })
}

test "cast counts a hyphenated word as one, and no word in parentheses" with scenarios {
  input = """
    [Enter Ann and Cy]
    ANN: Good night.
    [Exit]
    CY: A well-earned (yawning) rest.
    [Enter Bob]
    BOB: Still up?
    [Exit]
    CY: There goes the other one.
    [Enter Ann]
    ANN: My hat.
    [Exeunt]
    """
  expected = """
    2 actors can play 3 roles, with a changing gap of 3 words.

    Actor  Roles
        1  ANN, BOB
        2  CY

    Tightest costume changes (1 of 2):
    Words  Actor  Off as  At line  On as  At line
        3      1  ANN           3  BOB          5
    """
  with_tool(() => {
    expect run_command("cast - --gap 3 --changes 1", input: input) == prints(expected)
  })
}

test "check lists the warnings, and exits with 1 if there are any" with scenarios {
  expected = """
    line 25: MARA, FERRYMAN, BOY: unclear exit, counted as still present
    line 39: COOK: speaks without entering
    """
  with_tool(() => {
    expect run_command("check ferry") == CommandResult { ..prints(expected), exit_code: 1 }
    expect run_command("check -", input: "[Enter Ann]\nANN: Hi") == prints("No warnings.")
  })
}

test "check reports each kind of doubt in the order of the script" with scenarios {
  input = """
    [Enter Ann]
    ANN: A letter.
    [Ann reads a letter from Bob]
    [Enter Ann]
    ANN: He is coming (or so
    he says.
    Enter Bob
    SCENE 2
    [Enter Bob]
    BOB: Here I am.
    [Exit]
    """
  expected = """
    line 3: BOB: named in a direction, but not counted as present
    line 4: ANN: enters without having left
    line 5: this ( isn't closed on its line, so its words are counted as spoken
    line 7: looks like a direction, but moves nobody without [ ]
    line 8: ANN: no exit, counted as present until this heading
    """
  with_tool(() => {
    expect run_command("check -", input: input)
      == CommandResult { ..prints(expected), exit_code: 1 }
  })
}

test "ALL on an empty stage is reported, once for the speech" with scenarios {
  input = """
    [Enter ANN and BOB]
    ANN: Good night.
    BOB: Good night.
    ALL: Sleep well.
    [Exeunt]
    ALL (off): Goodbye!
    SCENE 2
    ALL: Hurrah for the morning,
      and hurrah for the sun!
    """
  with_tool(() => {
    expect run_command("check -", input: input)
      == CommandResult { ..prints("line 8: ALL: speaks without entering"), exit_code: 1 }
  })
}

test "lines shows who is present" with scenarios {
  input = """
    ACT I
    BOB (off): Hello?
    [Enter Ann and Bob]
    ALL: Where is Cy?
    [Bob starts to leave]
    ANN: Stay.
    [Exeunt]
    CY: Here.
    """
  expected = """
    Line  Speaker    On stage
       1  --         ACT I
       2  BOB (off)  nobody
       4  ALL        BOB, ANN
       6  ANN        BOB?, ANN
       8  CY         CY
    """
  with_tool(() => {
    expect run_command("lines -", input: input) == prints(expected)
  })
}

test "lines keeps on stage whoever is excepted from an exit or remains after it" with scenarios {
  input = """
    # Ann, Bob and Cy
    [Enter Ann, Bob
    and Cy]
    ANN. Leave us.
    [Exeunt all but Ann and Bob]
    BOB. Must I stay?
    [Exeunt. Manet Bob]
    BOB. It seems so.
    """
  expected = """
    Line  Speaker  On stage
       4  ANN      ANN, BOB, CY
       6  BOB      ANN, BOB
       8  BOB      BOB
    """
  with_tool(() => {
    expect run_command("lines -", input: input) == prints(expected)
  })
}

test "lines tells a voice in a label or a direction from a mark on the speech" with scenarios {
  input = """
    [Enter Ann]
    ANN: Who is there?
    BOB'S VOICE: Only me.
    ANN: Stay there.
    [Calling to Bob, who is offstage]
    [Exit Ann]
    [Enter Cy]
    CY: Nobody home.
    ANN: [Calling to Bob, offstage] Come on! (entering) Hello, Cy.
    [Exeunt]
    """
  expected = """
    Line  Speaker    On stage
       2  ANN        ANN
       3  BOB (off)  ANN
       4  ANN        ANN
       5  BOB (off)  ANN
       8  CY         CY
       9  ANN (off)  CY
       9  ANN        ANN, CY
    """
  with_tool(() => {
    expect run_command("lines -", input: input) == prints(expected)
  })
}

const relay = """
  [Enter Ann]
  ANN: One. [Exit]
  [Enter Bob]
  BOB: One two three.
  CY (off): One two.
  [Exeunt]
  [Enter Ann]
  """

test "roles measures the words between appearances" with scenarios {
  expected = """
    Role  From line  To line  Words since last  Appearance
    ANN           1        2                 -  on stage
    ANN           7        7                 5  on stage
    BOB           3        6                 -  on stage
    CY            5        5                 -  voice only
    """
  with_tool(() => {
    expect run_command("roles -", input: relay) == prints(expected)
  })
}

test "roles says who is only heard, who is partly presumed and who never appears" with scenarios {
  input = """
    [GHOSTS = Di, Eve]
    [Enter Ann]
    ANN
    Who is there?
    BOB (off)
    Only me.
    ANN
    And who else?
    [Exit]
    SCENE 2
    [Enter Ann]
    ANN
    Still nobody.
    CY
    Look again.
    [Exeunt]
    """
  expected = """
    Role  From line  To line  Words since last  Appearance
    ANN           2        9                 -  on stage
    ANN          11       16                 0  on stage
    BOB           6        6                 -  voice only
    CY           11       16                 -  partly presumed
    DI            -        -                 -  never appears
    EVE           -        -                 -  never appears
    """
  with_tool(() => {
    expect run_command("roles -", input: input) == prints(expected)
  })
}

test "pairs says why roles can or can't be doubled" with scenarios {
  expected = """
    Role  With  Doubles  Closest
    ANN   BOB   yes      0 words, from line 2 to 3
    ANN   CY    yes      0 words, from line 5 to 7
    """
  with_tool(() => {
    expect run_command("pairs - --gap 0", input: relay) == prints(expected)
    expect run_command("pairs - --gap 0 --all", input: relay)
      == prints("{expected}\nBOB   CY    no       together at line 5")
    expect run_command("pairs - --gap 1", input: relay) == prints("No two roles can be doubled.")
    expect run_command("pairs - --gap -1", input: relay).exit_code == 2
  })
}

test "pairs keeps apart those who pass each other, and gives 0 words to those who follow"
    with scenarios {
  input = """
    [Enter Ann]
    ANN: Good night.
    [Ann exits as Bob enters]
    BOB: Missed her.
    [Exit Bob. Enter Cy]
    CY: Missed him.
    [Exit]
    """
  expected = """
    Role  With  Doubles  Closest
    ANN   BOB   no       together at line 3
    ANN   CY    yes      2 words, from line 3 to 5
    BOB   CY    no       0 words, from line 5 to 5
    """
  with_tool(() => {
    expect run_command("pairs - --gap 1 --all", input: input) == prints(expected)
  })
}

test "a script that can't be read is refused" with scenarios {
  with_tool(() => {
    write_file("latin", [0xe9])
    expect run_command("lines latin") == refuses("the script isn't UTF-8 text")
    expect run_command("lines x") == refuses("\"x\": no such file or folder")
    expect run_command("lines -", input: "A: Hi\n[Exit")
      == refuses("line 2: this [ is never closed")
    expect run_command(
      "cast -",
      input: "[Enter Ann]\nANN: Hello. [She waves\nBOB: Hello.\n[Exeunt]",
    ) == refuses("line 2: this [ is never closed")
    expect run_command("lines -", input: "")
      == refuses("found no roles: expected labels like ANN: or directions like [Enter ANN]")
  })
}

test "damaged input doesn't crash or hang the program" (position: u16, new_char: Char?) {
  at = Int(position) % ferry.size
  input: Text = if new_char is some(c) { "{ferry[..at]}{c}{ferry[at + 1..]}" } else { ferry[..at] }
  _ = tasks.isolated(limits: tasks.Limits { cpu: :total(1s), memory: 1 << 28 }, () => {
    damaged = Play(input) catch _ { return 0 }
    reports.lines(damaged).size + reports.cast(damaged, 25, 10).size
  })
}

test "a reader that goes away ends the tool with 141" with scenarios {
  with_tool(() => {
    process = start_command("lines ferry")
    process.close_output()
    expect process.wait_for_exit(1m) == 141
  })
}
