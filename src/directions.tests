// Helpers that read a single direction, for the tests of each part of this module.
import ./helpers { events_in }
import ./layout
import ./play { Play }

// A whole script can use these numbers too, if it has their labels in this order.
pub const bob = 0
pub const ann = 1
pub const cy = 2
pub const lords: List<Role> = [3, 4]
pub const newcomer = 5

pub fn company() -> Names {
  Names(layout.cut("BOB:\nANN:\nCY:\nFIRST LORD:\nSECOND LORD:"))
}

pub fn events_of(direction: Str) -> List<Event> {
  var known = company()
  interpret(edit known, direction)
}

// Who is left after a direction that follows Ann's speech, with everyone on stage. A and B are Ann
// and Bob, and so on, and the Lords are L and M. Lower case is for those who may have gone.
pub fn left_after(direction: Str) -> Text {
  var known = company(), remaining = ""
  events = interpret(edit known, direction, ann)
  for (role, letter) in [(ann, "A"), (bob, "B"), (cy, "C"), (lords[0], "L"), (lords[1], "M")] {
    var place = Place.on
    for event in events { place = place.after(event, role) }
    if place == :on { remaining.add(letter) }
    if place == :maybe_on { remaining.add(letter.lower_ascii()) }
  }

  remaining
}

pub fn check_exits(cases: Str) {
  for line in cases.lines() {
    direction = line[line.find_or_end(' ')..]
    expect left_after(direction) + direction == line
  }
}

test "a direction in which nobody moves shows who acts and who is spoken of" {
  expect events_of("Thunder. A long pause.").is_empty()
  expect events_of("Ann sits as a shot is heard") == [:business([ann])]
  expect events_of("Ann reads a letter from Cy") == [:business([ann]), :mention([cy])]
}

// This has its words from the limits in README.md.
test "a direction with no known name or verb moves nobody, until it's reworded" {
  script = "MR BROWN: Hi\nSCENE 2\n[~]"
  play = Play(script.replace("~", each("He steps in", "He is back", "Brown sits")))
  expect play.beats.last()?.event == :new_scene and play.remarks.is_empty()

  reworded = each("Mr Brown sits", "Brown = Mr Brown] [Brown sits")
  expect events_in(script.replace("~", reworded)).last() == :business([0])
}
