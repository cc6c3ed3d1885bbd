// A play in which each scene has these roles on stage, and ten words.
fn play(scenes: [List<Role>]) -> List<Beat> {
  var beats = List<Beat>()
  for roles in scenes {
    beats.push(Beat { line: 1, event: :new_scene })
    beats.push(Beat { line: 1, event: :entrance(roles) })
    beats.push(Beat { line: 1, event: :speech([]), words: 10 })
  }

  beats
}

test "a longer gap takes more actors" {
  beats = play([[0], [1], [2]])
  expect propose(beats, 3, 0) == [[0, 1, 2]]
  expect propose(beats, 3, 10) == [[0, 2], [1]]
  expect propose(beats, 3, 11) == [[0], [1], [2]]
}

test "a role has to suit all of an actor's other roles" {
  expect propose(play([[0], [1, 2]]), 3, 0).size == 2
}

expect propose([], 0, 300).is_empty()
