// Helpers that read a single direction, for the tests of each part of this module.
import ./layout

// A whole script can use these numbers too, if it has their labels in this order.
pub const bob = 0
pub const ann = 1
pub const cy = 2
pub const lords: List<Role> = [3, 4]
pub const newcomer = 5

pub fn company() -> Names {
  Names(layout.cut("BOB:\nANN:\nCY:\nFIRST LORD:\nSECOND LORD:"))
}

pub fn events_of(direction: Str) -> List<Event> {
  var known = company()
  interpret(edit known, direction)
}

// Who is left after a direction that follows Ann's speech, with everyone on stage. A and B are Ann
// and Bob, and so on, and the Lords are L and M. Lower case is for those who may have gone.
pub fn left_after(direction: Str) -> Text {
  var known = company(), remaining = ""
  events = interpret(edit known, direction, ann)
  for (role, letter) in [(ann, "A"), (bob, "B"), (cy, "C"), (lords[0], "L"), (lords[1], "M")] {
    var place = Place.on
    for event in events { place = place.after(event, role) }
    if place == :on { remaining.add(letter) }
    if place == :maybe_on { remaining.add(letter.lower_ascii()) }
  }

  remaining
}

pub fn check_exits(cases: Str) {
  for line in cases.lines() {
    direction = line[line.find_or_end(' ')..]
    expect left_after(direction) + direction == line
  }
}

test "group entrances" {
  direction = each(
    "Enter ANN and BOB",
    "_Re-enter Ann, Bob._",
    "ENTER ANN WITH BOB",
    "Enter: Ann & Bob",
    "Suddenly, Ann and Bob rush in",
    "Ann enters, followed by Bob",
    "Trumpets sound, and enter Ann and Bob",
  )
  expect events_of(direction) == [:entrance([ann, bob])]
  expect events_of("Enter the Lords") == [:entrance(lords)]
}

test "a newcomer is a silent role, but a place isn't" {
  expect events_of(each("Enter a servant", "A Servant enters")) == [:entrance([newcomer])]
  expect events_of(each("Ann enters the Kitchen", "Ann knocks and enters")) == [:entrance([ann])]
}

test "anyone who may have entered is counted" {
  expect events_of("Enter Ann and one of the Lords")
    == [:entrance([ann]), :possible_entrance(lords)]
  expect events_of("Enter a Lord") == [:possible_entrance(lords)]
  expect events_of("Enter Ann, carrying Bob") == [:entrance([ann]), :possible_entrance([bob])]
  expect events_of("She returns with Bob") == [:entrance([bob]), :unnamed_entrance]
  expect events_of("Enter all") == [:possible_entrance([0, 1, 2, 3, 4]), :unnamed_entrance]
  expect events_of("Lights up on Ann") == [:possible_entrance([ann])]
}

test "a longer form of a name may mean that role, each time" {
  var known = company()
  for _ in 0..2 {
    expect interpret(edit known, "Enter Queen Ann")
      == [:entrance([newcomer]), :possible_entrance([ann])]
  }
}

test "other directions" {
  expect events_of("Thunder. A long pause.").is_empty()
  expect events_of("Ann sits as a shot is heard") == [:business([ann])]
  expect events_of("Ann reads a letter from Cy") == [:business([ann]), :mention([cy])]
}

test "clear exits" {
  check_exits("""
    ACLM  Exit Bob
    ACLM  Exit Bob, pursued by a bear
    ACLM  Bob slowly leaves the room
    ACLM  Bob stops, turns back and exits
    ACLM  Exit Bob as the music stops
    ACLM  Bob crosses to the door and exits
    ACLM  Ann sits, and Bob storms off
    ALM   Exeunt Bob and Cy laughing
    ALM   Exeunt Bob and Cy as the lights fade
    ALM   Bob exits with Cy
    ALM   Ann weeps as Bob and Cy go out
    AC    Exeunt Bob and the Lords, left
    """)
}

test "a bare exit is the speaker's, unless someone else has been named" {
  check_exits("""
    BCLM  Exit
    BCLM  Thunder. Exit, weeping.
    CLM   Exit with Bob
    abclm Stabs Bob. Exit.
    """)
  expect events_of("Exit") == [:unclear_exit([])]
}

test "everyone, and all but some" {
  expect left_after(each("Exeunt", "Exeunt omnes", "All exit", "Flourish. Exeunt severally.")) == ""
  check_exits("""
    BC    Exeunt all but Bob and Cy
    B     All but Bob exit
    B     Everyone leaves, except for Bob, who sits
    B     Exeunt all but Bob, who remains
    LM    Exeunt all save the Lords
    B     Exeunt. Manet Bob.
    BC    Bob and Cy remain, exeunt
    BC    Exeunt; Bob and Cy remain
    ABCL  Exeunt Lords; First Lord stays
    """)
}

test "unclear exits take nobody off" {
  check_exits("""
    abclm He exits
    abclm They go out
    abclm Exeunt some
    abclm Exeunt, fighting
    abclm Exit Bobb
    abclm Exit the boy
    abclm Exit Bob's servant
    abclm Exeunt all but the boy
    abclm Exeunt. A few remain.
    abclm Exeunt all but Bob and his friend
    abclm Exeunt both
    abclm Both exit
    abclm Bob and Cy fight. Exeunt.
    abclm Bob and Cy remain; exeunt
    abclm Manet Ann. Exeunt.
    AbCLM Bob rings, the maid curtsies and exits
    AbCLM Exit Young Bob
    AbCLM Exit Bob?
    AbCLM Exit Bob behind the arras
    AbCLM Bob starts to leave
    AbCLM Bob does not exit
    AbCLM Bob tries to rise and leave
    AbcLM Exit Bob or Cy
    AbcLM Bob kisses Cy and exits
    AbCLM Exit, Bob watching
    ABClm Exit a Lord
    ABClm One of the Lords exits
    ABClm Exeunt Lords except First Lord
    """)
}

test "an exit may be clear for some and not for others" {
  check_exits("""
    AcLM  Exit Bob, dragging Cy
    AcLM  Exit Bob, Cy watching
    AcLM  Exit Bob and Cy sits down
    AcLM  Exit Bob, leaving Cy alone
    """)
}

test "people who pass each other share the stage" {
  expect events_of("Ann exits as Bob enters") == [:business([ann]), :entrance([bob]), :exit([ann])]
  expect events_of("Exeunt as Bob enters") == [:entrance([bob]), :exit_all_but([bob])]
  expect events_of("Exit Ann. Enter Bob") == [:business([ann]), :exit([ann]), :entrance([bob])]
  expect left_after("Bob exits and re-enters") == "AbCLM"
}

test "nobody is lost who goes out and comes back, whatever else the direction says" {
  going = each(
    "Bob goes out and",
    "Bob exits, then",
    "Exit Bob. He",
    "Exit Bob. Moments later",
    "Bob goes out while Ann reads, and",
    "Bob exits before Ann, and soon",
    "Exit Bob. Ann waits until he",
    "Bob goes out and Bob",
  )
  verb = each("returns", "reappears", "re-enters", "comes back", "comes running in", "comes on")
  tail = each("", " the book", " to Ann", ", Cy behind him", ", and Ann smiles", " wet as Cy exits")
  expect left_after("{going} {verb}{tail}").lower_ascii().has('b')
}

test "a return may be that of anyone who left" {
  check_exits("""
    abclm Exeunt. They return at once.
    abclm Exeunt. Back in a moment, they reappear soaked.
    aBclm Exeunt. Bob comes back at once with the others.
    AbcLM Exeunt Bob and Cy and return at once
    AbcLM Exeunt Bob and Cy returning at once
    AbcLM Exeunt Bob and Cy, who return at once
    AbCLM Exit Bob, who returns at once
    AbCLM Exit Bob. Ann returns with him.
    AbCLM Exit Bob. He and Ann come back at once.
    AbCLM Exit Bob. Ann watches the man turn and come back at once.
    abCLM Bob exits as Ann sits and returns at once
    aBCLM Exit, returning at once
    """)
}

test "a return that's plainly someone else's leaves an exit clear" {
  check_exits("""
    ACLM  Exit Bob by the back door
    ACLM  Exit Bob. Ann returns to her book.
    ACLM  Exit Bob. After a long pause Ann wearily returns to her book.
    ACLM  Exit Bob. Ann sighs and comes back to the table.
    ACLM  Exit Bob. Ann sits, returning to her book.
    ACLM  Exit Bob. Then Ann and Cy return to their game.
    ACLM  Exit Bob. Ann comes back with her book.
    ACLM  Exit Bob. Re-enter Ann.
    ACLM  Exit Bob. Enter Ann, returning from the garden.
    ACLM  Exit Bob as Ann comes in
    ACLM  Bob returns the book and exits
    aCLM  Exit Bob, Ann returning to her book
    A     Exeunt all but Ann, who returns to her book
    ABLM  Exeunt Bob and Cy. Bob returns at once.
    """)
}

// This has its words from README.md, and not from the code.
test "every listed word for returning undoes an exit" {
  plain: List<Text> = ["return", "reappear", "re-enter"]
  var verbs = List<Text>()
  for verb in plain {
    for ending in ["", "s", "ed", "ing"] { verbs.push("{verb}{ending}") }
  }

  for come in ["come", "comes", "came", "coming", "comes straight"] {
    for way in "back in into inside on onto onstage".words() { verbs.push("{come} {way}") }
  }

  tail = each("", " the hall", " at once")
  expect left_after("Exit Bob. He {each(verbs)}{tail}") == "AbCLM"
}

test "someone who is brought back in another's company isn't lost" {
  company =
    each("with her", "with them", "followed by her, weeping", "with the rest", "with everyone")
  expect left_after("Exit Bob. Ann returns {company}") == "AbCLM"
}

test "whoever is said to stay isn't taken off, whatever form the exit has" {
  going = each("Exit Bob", "Exeunt Bob", "Exeunt Lords", "Exeunt Bob and the Lords", "Exeunt")
  staying = each(
    ", Cy watching",
    " and Cy sits",
    ", Cy with a book",
    ", leaving Cy",
    ". Cy remains",
    ", Ann and Cy watching",
  )
  expect left_after("{going}{staying}").lower_ascii().has('c')
}

test "whoever is said to stay isn't taken off by an exit of all but someone else" {
  going = each("Exeunt all but Ann", "All leave except Ann", "Everyone exits, save Ann")
  staying = each("kneels, and Cy", "kisses Cy", "talks to Cy", "sits, and her son", "is with Cy")
  expect left_after("{going}, who {staying}").lower_ascii().has('c')
}

test "whoever is said to stay isn't taken off, even if they aren't named" {
  going = each("Exeunt Lords", "The Lords go out", "Exeunt Bob and the Lords", "Exeunt")
  staying = each(
    "; one remains",
    ". One of them stays",
    ". Only two remain",
    ", and a few stay",
    ". He remains",
    ", one remaining",
    ", leaving one on guard",
  )
  expect left_after("{going}{staying}").lower_ascii().contains("lm")
}

test "an exit that's broken off is unclear, whatever form it has" {
  going =
    each("Bob, leaving,", "Bob, exiting,", "Bob goes out, then", "Bob exits and", "Exit Bob, who")
  halt = each("stops at the door", "pauses", "hesitates", "turns back", "lingers", "is stopped")
  expect left_after("{going} {halt}") == "AbCLM"
}

test "an exit that's broken off by someone else is unclear" {
  expect left_after(each("As Bob exits, Ann stops him", "Bob leaves, and he halts")).has('b')
}

test "after any sentence of several words, a bare exit takes nobody off" {
  sentence = each(
    "The boy bows",
    "The clock strikes",
    "Bows low",
    "Bows, smiles",
    "THE BOY BOWS",
    "Thunder from offstage",
    "The boy stays",
    "Manet Cy",
  )
  form =
    each("~. Exit", "~; exits", "~! Exeunt", "Pause. ~. Pause. Exit left", "~. Exeunt severally")
  expect left_after(form.replace("~", sentence)) == "abclm"
}

test "an exit stays clear after single words, or if it says who leaves" {
  words_alone = each("Bows.", "Thunder. Lightning.", "_Half-asleep_;", "(Bows).", "...")
  expect left_after("{words_alone} Exit. The door slams.") == "BCLM"
  expect left_after("{words_alone} Exeunt.") == ""
  check_exits("""
    ACLM  The boy bows. Exit Bob.
    B     The clock strikes. Exeunt all but Bob.
    """)
}

test "whatever someone else does before they leave, the speaker isn't taken off" {
  who = each("The boy", "Bob", "He", "A Lord")
  action = each("bows", "stays a moment", "remains", "enters", "returns a book")
  expect left_after("{who} {action}{each(". Exit", ", then exits", " and exits")}")
    .lower_ascii()
    .has('a')
}
