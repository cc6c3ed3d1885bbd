// Who an exit takes off, and when it is unclear.
import server/scenarios { run_command }
import ./directions { ann, bob, check_exits, events_of, left_after }
import ./helpers { events_in }
import ./main { may_double, prints, with_tool }
import ./play { Play }
import ./tracks

test "a clear exit takes off just those whom it names as leaving" {
  check_exits("""
    ACLM  Exit Bob
    ACLM  Exit Bob, pursued by a bear
    ACLM  Bob slowly leaves the room
    ACLM  Bob stops, turns back and exits
    ACLM  Exit Bob as the music stops
    ACLM  Bob crosses to the door and exits
    ACLM  Ann sits, and Bob storms off
    ALM   Exeunt Bob and Cy laughing
    ALM   Exeunt Bob and Cy as the lights fade
    ALM   Bob exits with Cy
    ALM   Ann weeps as Bob and Cy go out
    AC    Exeunt Bob and the Lords, left
    """)
}

test "unclear exits take nobody off" {
  check_exits("""
    abclm He exits
    abclm They go out
    abclm Exeunt some
    abclm Exeunt, fighting
    abclm Exit Bobb
    abclm Exit the boy
    abclm Exit Bob's servant
    abclm Exeunt all but the boy
    abclm Exeunt. A few remain.
    abclm Exeunt all but Bob and his friend
    abclm Exeunt both
    abclm Both exit
    abclm Bob and Cy fight. Exeunt.
    abclm Bob and Cy remain; exeunt
    abclm Manet Ann. Exeunt.
    AbCLM Bob rings, the maid curtsies and exits
    AbCLM Exit Young Bob
    AbCLM Exit Bob?
    AbCLM Exit Bob behind the arras
    AbCLM Bob starts to leave
    AbCLM Bob does not exit
    AbCLM Bob tries to rise and leave
    AbcLM Exit Bob or Cy
    AbcLM Bob kisses Cy and exits
    AbCLM Exit, Bob watching
    ABClm Exit a Lord
    ABClm One of the Lords exits
    ABClm Exeunt Lords except First Lord
    """)
}

test "an exit may be clear for some and not for others" {
  check_exits("""
    AcLM  Exit Bob, dragging Cy
    AcLM  Exit Bob, Cy watching
    AcLM  Exit Bob and Cy sits down
    AcLM  Exit Bob, leaving Cy alone
    """)
}

test "an exit of everyone leaves only those who are excepted or remain" {
  expect left_after(each("Exeunt", "Exeunt omnes", "All exit", "Flourish. Exeunt severally.")) == ""
  check_exits("""
    BC    Exeunt all but Bob and Cy
    B     All but Bob exit
    B     Everyone leaves, except for Bob, who sits
    B     Exeunt all but Bob, who remains
    LM    Exeunt all save the Lords
    B     Exeunt. Manet Bob.
    BC    Bob and Cy remain, exeunt
    BC    Exeunt; Bob and Cy remain
    ABCL  Exeunt Lords; First Lord stays
    """)
}

test "a bare exit is the speaker's, unless someone else has been named" {
  check_exits("""
    BCLM  Exit
    BCLM  Thunder. Exit, weeping.
    CLM   Exit with Bob
    abclm Stabs Bob. Exit.
    """)
  expect events_of("Exit") == [:unclear_exit([])]
}

test "a bare exit is unclear unless one person has just spoken on stage" {
  start =
    each("ANN and BOB: Hi", "ALL: Hi", "ANN (off): Hi", "ANN: Hi [Enter Bob]", "ANN: Hi\nACT II")
  expect events_in("{start}\n[Exit]").last() == :unclear_exit([])
}

test "a pronoun doesn't change into the speaker when the exit has a sentence of its own" {
  (who, verb) = each(("He bows", "Exit"), ("Slowly she rises", "Exits"), ("They fight", "Exeunt"))
  expect events_in("ANN: Hi\n[{who}. {verb}.]").last() == :unclear_exit([])
}

test "after any sentence of several words, a bare exit takes nobody off" {
  sentence = each(
    "The boy bows",
    "The clock strikes",
    "Bows low",
    "Bows, smiles",
    "THE BOY BOWS",
    "Thunder from offstage",
    "The boy stays",
    "Manet Cy",
  )
  form =
    each("~. Exit", "~; exits", "~! Exeunt", "Pause. ~. Pause. Exit left", "~. Exeunt severally")
  expect left_after(form.replace("~", sentence)) == "abclm"
}

test "an exit stays clear after single words, or if it says who leaves" {
  words_alone = each("Bows.", "Thunder. Lightning.", "_Half-asleep_;", "(Bows).", "...")
  expect left_after("{words_alone} Exit. The door slams.") == "BCLM"
  expect left_after("{words_alone} Exeunt.") == ""
  check_exits("""
    ACLM  The boy bows. Exit Bob.
    B     The clock strikes. Exeunt all but Bob.
    """)
}

test "whatever someone else does before they leave, the speaker isn't taken off" {
  who = each("The boy", "Bob", "He", "A Lord")
  action = each("bows", "stays a moment", "remains", "enters", "returns a book")
  expect left_after("{who} {action}{each(". Exit", ", then exits", " and exits")}")
    .lower_ascii()
    .has('a')
}

test "someone else's exit doesn't take off the last speaker" with scenarios {
  direction = each("Exit C", "He bows. Exit.")
  input = "[Enter Ann and C]\nC: Well?\nANN: Go.\n[{direction}]\n[Enter Di]\nDI: Here."
  with_tool(() => { expect not may_double(input, "ANN", "DI") })
}

test "the exit of someone who isn't a role doesn't take off the speaker" with scenarios {
  direction = each("The boy bows. Exit.", "The boy stays a moment, then exits.")
  input = """
    [Enter ANN and BOB]
    ANN: Go home.
    [{direction}]
    BOB: He has gone.
    [Enter CY]
    CY: Good morning.
    [Exeunt]
    """
  with_tool(() => {
    expect run_command("pairs - --gap 0", input: input) == prints("No two roles can be doubled.")
  })
}

test "a bare exit is unclear after a sentence of more than one word" with scenarios {
  input = """
    [Enter ANN, BOB and CY]
    ANN: I am going.
    [Bows. Exit.]
    BOB: And so am I.
    [The clock strikes. Exit.]
    CY: Is it so late?
    [Flourish. Exeunt.]
    [Enter ANN]
    ANN: They have gone.
    [Exit]
    """
  present = """
    Line  Speaker  On stage
       2  ANN      ANN, BOB, CY
       4  BOB      BOB, CY
       6  CY       BOB?, CY
       9  ANN      ANN
    """
  with_tool(() => {
    expect run_command("lines -", input: input) == prints(present)
  })
}

test "whoever is said to stay isn't taken off, whatever form the exit has" {
  going = each("Exit Bob", "Exeunt Bob", "Exeunt Lords", "Exeunt Bob and the Lords", "Exeunt")
  staying = each(
    ", Cy watching",
    " and Cy sits",
    ", Cy with a book",
    ", leaving Cy",
    ". Cy remains",
    ", Ann and Cy watching",
  )
  expect left_after("{going}{staying}").lower_ascii().has('c')
}

test "whoever is said to stay isn't taken off by an exit of all but someone else" {
  going = each("Exeunt all but Ann", "All leave except Ann", "Everyone exits, save Ann")
  staying = each("kneels, and Cy", "kisses Cy", "talks to Cy", "sits, and her son", "is with Cy")
  expect left_after("{going}, who {staying}").lower_ascii().has('c')
}

test "whoever is said to stay isn't taken off, even if they aren't named" {
  going = each("Exeunt Lords", "The Lords go out", "Exeunt Bob and the Lords", "Exeunt")
  staying = each(
    "; one remains",
    ". One of them stays",
    ". Only two remain",
    ", and a few stay",
    ". He remains",
    ", one remaining",
    ", leaving one on guard",
  )
  expect left_after("{going}{staying}").lower_ascii().contains("lm")
}

// Di enters after the direction, so she can't be doubled with anyone whom it leaves on stage.
fn before_di(direction: Str) -> Text {
  """
    [LORDS = Bob, Cy]
    [Enter Ann and the Lords]
    ANN: Leave me.
    [{direction}]
    [Enter Di]
    DI: Here I am.
    """
}

test "someone who stays behind isn't doubled with whoever enters next" with scenarios {
  direction = each(
    "Exeunt all but Ann, who kneels, and Cy",
    "Exeunt Lords; one remains",
    "Exeunt Bob, Cy watching",
  )
  with_tool(() => { expect not may_double(before_di(direction), "DI", "CY") })
}

test "an exit that's broken off is unclear, whatever form it has" {
  going =
    each("Bob, leaving,", "Bob, exiting,", "Bob goes out, then", "Bob exits and", "Exit Bob, who")
  halt = each("stops at the door", "pauses", "hesitates", "turns back", "lingers", "is stopped")
  expect left_after("{going} {halt}") == "AbCLM"
}

test "an exit that's broken off by someone else is unclear" {
  expect left_after(each("As Bob exits, Ann stops him", "Bob leaves, and he halts")).has('b')
}

test "someone who turns back at the door isn't doubled with whoever enters next" with scenarios {
  with_tool(() => {
    expect not may_double(before_di("Cy, leaving, stops at the door"), "DI", "CY")
  })
}

test "people who pass each other share the stage" {
  expect events_of("Ann exits as Bob enters") == [:business([ann]), :entrance([bob]), :exit([ann])]
  expect events_of("Exeunt as Bob enters") == [:entrance([bob]), :exit_all_but([bob])]
  expect events_of("Exit Ann. Enter Bob") == [:business([ann]), :exit([ann]), :entrance([bob])]
  expect left_after("Bob exits and re-enters") == "AbCLM"
}

test "all who go and come at the same time share the stage, however it's put" {
  going = each("Bob exits", "Ann and Bob go out", "Bob exits and Ann leaves", "all exit")
  coming = each("Cy enters", "Cy comes in", "a Servant enters and Cy enters")
  direction = each(
    "{going} as {coming}",
    "{coming} as {going}",
    "As {going}, {coming}",
    "While {going}, {coming}",
    "{going} whilst {coming}",
    "{going}. Meanwhile {coming}",
    "{going}. Simultaneously {coming}",
    "{going}. At the same time, {coming}",
    "{going}; {coming} at the same moment",
    "{going}, Cy entering",
  )
  play = Play("[Enter Ann and Bob]\nBOB: Hi\n[{direction}]\nCY: Hi")
  expect play.roles[..2] == ["BOB", "CY"]
  expect not tracks.can_double(tracks.Track(play.beats, 0), tracks.Track(play.beats, 1), 0)
}

test "two who pass in the doorway aren't doubled" with scenarios {
  with_tool(() => {
    expect not may_double("[Enter Bob]\nBOB: Bye.\n[As Bob exits, Di enters]\nDI: Hi.", "BOB", "DI")
  })
}
