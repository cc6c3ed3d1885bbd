// Helpers that read a single direction, for the tests of each part of this module.
import ./layout

// A whole script can use these numbers too, if it has their labels in this order.
pub const bob = 0
pub const ann = 1
pub const cy = 2
pub const lords: List<Role> = [3, 4]
pub const newcomer = 5

pub fn company() -> Names {
  Names(layout.cut("BOB:\nANN:\nCY:\nFIRST LORD:\nSECOND LORD:"))
}

pub fn events_of(direction: Str) -> List<Event> {
  var known = company()
  interpret(edit known, direction)
}

// Who is left after a direction that follows Ann's speech, with everyone on stage. A and B are Ann
// and Bob, and so on, and the Lords are L and M. Lower case is for those who may have gone.
pub fn left_after(direction: Str) -> Text {
  var known = company(), remaining = ""
  events = interpret(edit known, direction, ann)
  for (role, letter) in [(ann, "A"), (bob, "B"), (cy, "C"), (lords[0], "L"), (lords[1], "M")] {
    var place = Place.on
    for event in events { place = place.after(event, role) }
    if place == :on { remaining.add(letter) }
    if place == :maybe_on { remaining.add(letter.lower_ascii()) }
  }

  remaining
}

pub fn check_exits(cases: Str) {
  for line in cases.lines() {
    direction = line[line.find_or_end(' ')..]
    expect left_after(direction) + direction == line
  }
}

test "a newcomer is a silent role, but a place isn't" {
  expect events_of(each("Enter a servant", "A Servant enters")) == [:entrance([newcomer])]
  expect events_of(each("Ann enters the Kitchen", "Ann knocks and enters")) == [:entrance([ann])]
}

test "a longer form of a name may mean that role, each time" {
  var known = company()
  for _ in 0..2 {
    expect interpret(edit known, "Enter Queen Ann")
      == [:entrance([newcomer]), :possible_entrance([ann])]
  }
}

test "other directions" {
  expect events_of("Thunder. A long pause.").is_empty()
  expect events_of("Ann sits as a shot is heard") == [:business([ann])]
  expect events_of("Ann reads a letter from Cy") == [:business([ann]), :mention([cy])]
}
