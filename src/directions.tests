import ./layout

const ann = 0
const bob = 1
const cy = 2
const lords: List<Role> = [3, 4]
const newcomer = 5

fn company() -> Names {
  Names(layout.cut("ANN:\nBOB:\nCY:\nFIRST LORD:\nSECOND LORD:"))
}

fn events_of(direction: Str) -> List<Event> {
  var known = company()
  interpret(edit known, direction)
}

test "group entrances" {
  direction = each(
    "Enter ANN and BOB",
    "_Re-enter Ann, Bob._",
    "ENTER ANN WITH BOB",
    "Enter: Ann & Bob",
    "Suddenly, Ann and Bob rush in",
    "Ann enters, followed by Bob",
    "Trumpets sound, and enter Ann and Bob",
  )
  expect events_of(direction) == [:entrance([ann, bob])]
  expect events_of("Enter the Lords") == [:entrance(lords)]
}

test "a newcomer is a silent role, but a place isn't" {
  expect events_of(each("Enter a servant", "A Servant enters")) == [:entrance([newcomer])]
  expect events_of(each("Ann enters the Kitchen", "Ann knocks and enters")) == [:entrance([ann])]
}

test "anyone who may have entered is counted" {
  expect events_of("Enter a Lord") == [:possible_entrance(lords)]
  expect events_of("Enter Ann, carrying Bob") == [:entrance([ann]), :possible_entrance([bob])]
  expect events_of("She returns with Bob") == [:entrance([bob]), :unnamed_entrance]
  expect events_of("Enter all") == [:possible_entrance([0, 1, 2, 3, 4]), :unnamed_entrance]
  expect events_of("Lights up on Ann") == [:possible_entrance([ann])]
}

test "a longer form of a name may mean that role, each time" {
  var known = company()
  for _ in 0..2 {
    expect interpret(edit known, "Enter Queen Ann")
      == [:entrance([newcomer]), :possible_entrance([ann])]
  }
}

test "other directions" {
  expect events_of("Thunder. A long pause.").is_empty()
  expect events_of("Ann sits as a shot is heard") == [:business([ann])]
  expect events_of("Ann reads a letter from Cy") == [:business([ann]), :mention([cy])]
  expect events_of(each("Bob cries within", "Bob's voice is heard", "Bob sings offstage"))
    == [:voice([bob])]
}
