// Helpers that read a single direction, for the tests of each part of this module.
import ./layout

// A whole script can use these numbers too, if it has their labels in this order.
pub const bob = 0
pub const ann = 1
pub const cy = 2
pub const lords: List<Role> = [3, 4]
pub const newcomer = 5

pub fn company() -> Names {
  Names(layout.cut("BOB:\nANN:\nCY:\nFIRST LORD:\nSECOND LORD:"))
}

pub fn events_of(direction: Str) -> List<Event> {
  var known = company()
  interpret(edit known, direction)
}

// Who is left after a direction that follows Ann's speech, with everyone on stage. A and B are Ann
// and Bob, and so on, and the Lords are L and M. Lower case is for those who may have gone.
pub fn left_after(direction: Str) -> Text {
  var known = company(), remaining = ""
  events = interpret(edit known, direction, ann)
  for (role, letter) in [(ann, "A"), (bob, "B"), (cy, "C"), (lords[0], "L"), (lords[1], "M")] {
    var place = Place.on
    for event in events { place = place.after(event, role) }
    if place == :on { remaining.add(letter) }
    if place == :maybe_on { remaining.add(letter.lower_ascii()) }
  }

  remaining
}

pub fn check_exits(cases: Str) {
  for line in cases.lines() {
    direction = line[line.find_or_end(' ')..]
    expect left_after(direction) + direction == line
  }
}

test "group entrances" {
  direction = each(
    "Enter ANN and BOB",
    "_Re-enter Ann, Bob._",
    "ENTER ANN WITH BOB",
    "Enter: Ann & Bob",
    "Suddenly, Ann and Bob rush in",
    "Ann enters, followed by Bob",
    "Trumpets sound, and enter Ann and Bob",
  )
  expect events_of(direction) == [:entrance([ann, bob])]
  expect events_of("Enter the Lords") == [:entrance(lords)]
}

test "a newcomer is a silent role, but a place isn't" {
  expect events_of(each("Enter a servant", "A Servant enters")) == [:entrance([newcomer])]
  expect events_of(each("Ann enters the Kitchen", "Ann knocks and enters")) == [:entrance([ann])]
}

test "anyone who may have entered is counted" {
  expect events_of("Enter Ann and one of the Lords")
    == [:entrance([ann]), :possible_entrance(lords)]
  expect events_of("Enter a Lord") == [:possible_entrance(lords)]
  expect events_of("Enter Ann, carrying Bob") == [:entrance([ann]), :possible_entrance([bob])]
  expect events_of("She returns with Bob") == [:entrance([bob]), :unnamed_entrance]
  expect events_of("Enter all") == [:possible_entrance([0, 1, 2, 3, 4]), :unnamed_entrance]
  expect events_of("Lights up on Ann") == [:possible_entrance([ann])]
}

test "a longer form of a name may mean that role, each time" {
  var known = company()
  for _ in 0..2 {
    expect interpret(edit known, "Enter Queen Ann")
      == [:entrance([newcomer]), :possible_entrance([ann])]
  }
}

test "other directions" {
  expect events_of("Thunder. A long pause.").is_empty()
  expect events_of("Ann sits as a shot is heard") == [:business([ann])]
  expect events_of("Ann reads a letter from Cy") == [:business([ann]), :mention([cy])]
}

test "nobody is lost who goes out and comes back, whatever else the direction says" {
  going = each(
    "Bob goes out and",
    "Bob exits, then",
    "Exit Bob. He",
    "Exit Bob. Moments later",
    "Bob goes out while Ann reads, and",
    "Bob exits before Ann, and soon",
    "Exit Bob. Ann waits until he",
    "Bob goes out and Bob",
  )
  verb = each("returns", "reappears", "re-enters", "comes back", "comes running in", "comes on")
  tail = each("", " the book", " to Ann", ", Cy behind him", ", and Ann smiles", " wet as Cy exits")
  expect left_after("{going} {verb}{tail}").lower_ascii().has('b')
}

test "a return may be that of anyone who left" {
  check_exits("""
    abclm Exeunt. They return at once.
    abclm Exeunt. Back in a moment, they reappear soaked.
    aBclm Exeunt. Bob comes back at once with the others.
    AbcLM Exeunt Bob and Cy and return at once
    AbcLM Exeunt Bob and Cy returning at once
    AbcLM Exeunt Bob and Cy, who return at once
    AbCLM Exit Bob, who returns at once
    AbCLM Exit Bob. Ann returns with him.
    AbCLM Exit Bob. He and Ann come back at once.
    AbCLM Exit Bob. Ann watches the man turn and come back at once.
    abCLM Bob exits as Ann sits and returns at once
    aBCLM Exit, returning at once
    """)
}

test "a return that's plainly someone else's leaves an exit clear" {
  check_exits("""
    ACLM  Exit Bob by the back door
    ACLM  Exit Bob. Ann returns to her book.
    ACLM  Exit Bob. After a long pause Ann wearily returns to her book.
    ACLM  Exit Bob. Ann sighs and comes back to the table.
    ACLM  Exit Bob. Ann sits, returning to her book.
    ACLM  Exit Bob. Then Ann and Cy return to their game.
    ACLM  Exit Bob. Ann comes back with her book.
    ACLM  Exit Bob. Re-enter Ann.
    ACLM  Exit Bob. Enter Ann, returning from the garden.
    ACLM  Exit Bob as Ann comes in
    ACLM  Bob returns the book and exits
    aCLM  Exit Bob, Ann returning to her book
    A     Exeunt all but Ann, who returns to her book
    ABLM  Exeunt Bob and Cy. Bob returns at once.
    """)
}

// This has its words from README.md, and not from the code.
test "every listed word for returning undoes an exit" {
  plain: List<Text> = ["return", "reappear", "re-enter"]
  var verbs = List<Text>()
  for verb in plain {
    for ending in ["", "s", "ed", "ing"] { verbs.push("{verb}{ending}") }
  }

  for come in ["come", "comes", "came", "coming", "comes straight"] {
    for way in "back in into inside on onto onstage".words() { verbs.push("{come} {way}") }
  }

  tail = each("", " the hall", " at once")
  expect left_after("Exit Bob. He {each(verbs)}{tail}") == "AbCLM"
}

test "someone who is brought back in another's company isn't lost" {
  company =
    each("with her", "with them", "followed by her, weeping", "with the rest", "with everyone")
  expect left_after("Exit Bob. Ann returns {company}") == "AbCLM"
}
