// Role 0's warnings.
fn found(events: [Event]) -> List<(Size, Problem)> {
  for_role(events.map(event => Beat { line: 1, event }), 0).map(each => (each.at, each.problem))
}

test "a missing entrance is reported once, and again after the next exit" {
  expect found([:speech([0]), :speech([0]), :exit([0]), :speech([1, 0])])
    == [(0, :speaks_without_entering), (3, :speaks_without_entering)]
  expect found([:business([0]), :exit([0])]) == [(0, :acts_without_entering)]
}

test "a voice from offstage needs no entrance" {
  expect found([:voice([0]), :entrance([0]), :speech([0]), :exit_all_but([]), :new_scene])
    .is_empty()
}

test "an unclear direction is reported for those whom it could move" {
  expect found([:unclear_exit([]), :entrance([0]), :unclear_exit([1]), :unclear_exit([])])
    == [(3, :may_have_left)]
  expect found([:unnamed_entrance, :possible_entrance([0]), :exit([0]), :unnamed_entrance])
    == [(1, :may_have_entered), (3, :may_have_entered)]
  expect found([:mention([0]), :entrance([0]), :mention([0])]) == [(0, :named_while_off)]
}

test "a missing exit is reported" {
  expect found([:entrance([0]), :entrance([0]), :new_scene])
    == [(1, :enters_twice), (2, :never_left)]
}
