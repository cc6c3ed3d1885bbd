table symbol(presence: Presence) -> Str {
  :absent   => "."
  :heard    => "v"
  :presumed => "?"
  :present  => "#"
}

// Draws role 0's presence, with a character for each event.
fn chart(events: [Event]) -> Text {
  follow(events.map(event => Beat { line: 1, event }), 0).map(each => symbol(each)).join("")
}

test "a role is present from its entrance through its exit" {
  expect chart([:speech([1]), :entrance([1, 0]), :exit([1]), :exit([0]), :speech([1])]) == ".###."
  expect chart([]) == ""
}

test "an all-but exit keeps only those that it names" {
  expect chart([:entrance([0, 1]), :exit_all_but([0]), :speech([])]) == "###"
  expect chart([:entrance([0, 1]), :exit_all_but([1]), :speech([])]) == "##."
}

test "after an unclear exit a role stays, until a clear exit or a new scene" {
  expect chart([:entrance([0]), :unclear_exit([]), :speech([1]), :exit([0]), :speech([1])])
    == "#???."
  expect chart([:entrance([0]), :unclear_exit([0]), :speech([1]), :new_scene]) == "#??."
  expect chart([:entrance([0]), :unclear_exit([0]), :speech([0]), :unclear_exit([1])]) == "#?##"
}

test "a voice from offstage neither enters nor leaves" {
  expect chart([:voice([0]), :speech([1]), :entrance([0]), :voice([0]), :speech([1])]) == "v.###"
}

test "a role with no entrance is presumed present since it was last known to be off" {
  expect chart([:speech([1]), :new_scene, :speech([1]), :speech([0]), :speech([1])]) == "..?##"
  expect chart([:speech([1]), :exit_all_but([]), :speech([1]), :business([0])]) == "..?#"
  expect chart([:speech([1]), :entrance([0]), :exit([0]), :speech([1]), :speech([0])]) == ".##?#"
  expect chart([:speech([1]), :voice([0]), :speech([1]), :speech([0])]) == ".v?#"
}

test "an unclear entrance counts as an entrance" {
  expect chart([:mention([0]), :possible_entrance([0]), :speech([1]), :speech([0])]) == ".??#"
  expect chart([:entrance([0]), :exit([0]), :speech([1]), :unnamed_entrance]) == "##.?"
  expect chart([:entrance([0]), :exit([0]), :new_scene, :unnamed_entrance]) == "##.."
}
