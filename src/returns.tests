// Someone who goes out and comes back.
import server/scenarios { run_command }
import ./directions { check_exits, left_after }
import ./main { prints, with_tool }

test "nobody is lost who goes out and comes back, whatever else the direction says" {
  going = each(
    "Bob goes out and",
    "Bob exits, then",
    "Exit Bob. He",
    "Exit Bob. Moments later",
    "Bob goes out while Ann reads, and",
    "Bob exits before Ann, and soon",
    "Exit Bob. Ann waits until he",
    "Bob goes out and Bob",
  )
  verb = each("returns", "reappears", "re-enters", "comes back", "comes running in", "comes on")
  tail = each("", " the book", " to Ann", ", Cy behind him", ", and Ann smiles", " wet as Cy exits")
  expect left_after("{going} {verb}{tail}").lower_ascii().has('b')
}

// This has its words from README.md, and not from the code.
test "every listed word for returning undoes an exit" {
  plain: List<Text> = ["return", "reappear", "re-enter"]
  var verbs = List<Text>()
  for verb in plain {
    for ending in ["", "s", "ed", "ing"] { verbs.push("{verb}{ending}") }
  }

  for come in ["come", "comes", "came", "coming", "comes straight"] {
    for way in "back in into inside on onto onstage".words() { verbs.push("{come} {way}") }
  }

  tail = each("", " the hall", " at once")
  expect left_after("Exit Bob. He {each(verbs)}{tail}") == "AbCLM"
}

test "a return may be that of anyone who left" {
  check_exits("""
    abclm Exeunt. They return at once.
    abclm Exeunt. Back in a moment, they reappear soaked.
    aBclm Exeunt. Bob comes back at once with the others.
    AbcLM Exeunt Bob and Cy and return at once
    AbcLM Exeunt Bob and Cy returning at once
    AbcLM Exeunt Bob and Cy, who return at once
    AbCLM Exit Bob, who returns at once
    AbCLM Exit Bob. Ann returns with him.
    AbCLM Exit Bob. He and Ann come back at once.
    AbCLM Exit Bob. Ann watches the man turn and come back at once.
    abCLM Bob exits as Ann sits and returns at once
    aBCLM Exit, returning at once
    """)
}

test "someone who is brought back in another's company isn't lost" {
  company =
    each("with her", "with them", "followed by her, weeping", "with the rest", "with everyone")
  expect left_after("Exit Bob. Ann returns {company}") == "AbCLM"
}

test "a return that's plainly someone else's leaves an exit clear" {
  check_exits("""
    ACLM  Exit Bob by the back door
    ACLM  Exit Bob. Ann returns to her book.
    ACLM  Exit Bob. After a long pause Ann wearily returns to her book.
    ACLM  Exit Bob. Ann sighs and comes back to the table.
    ACLM  Exit Bob. Ann sits, returning to her book.
    ACLM  Exit Bob. Then Ann and Cy return to their game.
    ACLM  Exit Bob. Ann comes back with her book.
    ACLM  Exit Bob. Re-enter Ann.
    ACLM  Exit Bob. Enter Ann, returning from the garden.
    ACLM  Exit Bob as Ann comes in
    ACLM  Bob returns the book and exits
    aCLM  Exit Bob, Ann returning to her book
    A     Exeunt all but Ann, who returns to her book
    ABLM  Exeunt Bob and Cy. Bob returns at once.
    """)
}

// Ann and Bob are on stage for the direction, and Cy enters after it.
fn errand(direction: Str) -> Text {
  """
    [Enter ANN and BOB]
    BOB: I will fetch the tea.
    [{direction}]
    ANN: Put it down there and wait.
    [Enter CY]
    CY: Good morning to you both.
    [Exeunt]
    """
}

test "someone who goes out and comes back is present, with a warning" with scenarios {
  input = errand(
    each(
      "Bob goes out and returns.",
      "Bob goes out and returns carrying a tray.",
      "Exit Bob. He comes back a moment later.",
      "Bob exits and returns immediately.",
      "Bob exits, returning at once with a tray.",
      "Bob goes out and comes in carrying a lamp.",
    )
  )
  present = """
    Line  Speaker  On stage
       2  BOB      BOB, ANN
       4  ANN      BOB?, ANN
       6  CY       BOB?, ANN, CY
    """
  with_tool(() => {
    expect run_command("pairs - --gap 0", input: input) == prints("No two roles can be doubled.")
    expect run_command("lines -", input: input) == prints(present)
    expect run_command("check -", input: input).stdout
      == "line 3: can't tell who enters\nline 3: BOB: unclear entrance, counted as present\n"
  })
}

test "an exit stays clear if it's someone else who returns" with scenarios {
  input = errand("Exit Bob by the back door. Ann returns to her book.")
  present = """
    Line  Speaker  On stage
       2  BOB      BOB, ANN
       4  ANN      ANN
       6  CY       ANN, CY
    """
  with_tool(() => {
    expect run_command("lines -", input: input) == prints(present)
    expect run_command("check -", input: input) == prints("No warnings.")
  })
}

test "someone who comes back in a later direction isn't doubled with those beside them"
    with scenarios {
  input = errand("Exit Bob.] [He comes back a moment later.")
  with_tool(() => {
    expect run_command("pairs - --gap 0", input: input) == prints("No two roles can be doubled.")
  })
}
