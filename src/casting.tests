import ./changes
import ./helpers { member }

// A play in which each scene has these roles on stage, and ten words.
fn play(scenes: [List<Role>]) -> List<Beat> {
  var beats = List<Beat>()
  for roles in scenes {
    beats.push(Beat { line: 1, event: :new_scene })
    beats.push(Beat { line: 1, event: :entrance(roles) })
    beats.push(Beat { line: 1, event: :speech([]), words: 10 })
  }

  beats
}

test "a longer gap takes more actors" {
  beats = play([[0], [1], [2]])
  expect propose(beats, 3, 0).actors.sorted() == [[0, 1, 2]]
  expect propose(beats, 3, 10).actors.sorted() == [[0, 2], [1]]
  expect propose(beats, 3, 11).actors.sorted() == [[0], [1], [2]]
}

test "a role has to suit all of an actor's other roles" {
  expect propose(play([[0], [1, 2]]), 3, 0).actors.size == 2
}

test "a role with no entrance isn't doubled with one that left before it spoke" {
  beats = play([[0]]) + [Beat { line: 2, event: :exit([0]) }, Beat { line: 3, event: :speech([1]) }]
  expect propose(beats, 2, 0).actors.size == 2
}

expect propose([], 0, 300).actors.is_empty()

test "two actors are found where taking the roles in order would need three" {
  casting = propose(play([[0, 2], [2, 3], [3, 1]]), 4, 0)
  expect casting.is_smallest and casting.actors.sorted() == [[0, 3], [1, 2]]
}

test "of two companies of the same size, the one with more time to change is chosen" {
  expect propose(play([[0, 1], [0], [2]]), 3, 0).actors.sorted() == [[0], [1, 2]]
}

test "a cut role gets no actor, and has no say in who is doubled" {
  // With role 0, three actors would be needed, and the others could have one each.
  casting = propose(play([[0, 1, 2], [1], [3]]), 4, 0, cut: [0])
  expect casting.is_smallest and casting.actors == [[1], [2, 3]]
}

test "two actors are replaced by one who can play all of their roles" {
  all_tracks = tracks.of_every_role(play([[0, 1], [2], [], [], [3]]), 4)
  expect first_fit(all_tracks, [[0], [1], [2, 3]], 0) == [[0, 2, 3], [1]]
  expect first_fit(all_tracks, [[0], [1], [2, 3]], 1) == [[0], [1], [2, 3]]
}

test "a change back counts too, but a return in the same role doesn't" {
  found = changes.list(play([[0], [], [0], [], [], [1], [], [0]]), [[0, 1]])
  expect found.map(change => (change.from, change.to, change.words)) == [(1, 0, 10), (0, 1, 20)]
}

test "new actors follow the company, in the order of their first roles" {
  members = [member([2], at_most: 1), member(only: [])]
  expect propose_for(members, play([[2, 1, 0], [0, 3]]), 4, 0).actors == [[2], [], [0], [1, 3]]
}

test "someone with no role takes one that isn't fixed, from an actor who has several" {
  // Only role 0 appears, so no casting has a change to make, and all of them tie on that.
  members = [member([1, 3]), member(only: [1, 3]), member(only: [2]), member(only: [2])]
  expect propose_for(members, play([[0]]), 4, 0).actors == [[0, 1, 3], [], [2], []]
}

test "bad advice can't break a condition, or double two roles that meet" {
  all_tracks = tracks.of_every_role(play([[0, 1], [2], [3], [4]]), 5)
  members = [Member { ..member([0], at_most: 2), barred: [2] }, member(only: [])]
  advice = search.Grouping { actor_of: [1, 0, 0, 0, 0], spare_words: 0, is_smallest: true }
  expect cast_members(members, all_tracks, advice, 0, []) == ([[0, 3], []], [1, 2, 4])
}

test "a cut role goes to no member and no new actor, even if it's all that one could play" {
  members = [member(only: [0]), member(at_most: 1)]
  expect propose_for(members, play([[0, 1, 2]]), 3, 0, cut: [0, 1]).actors == [[], [2]]
}

test "a cut role under plays is refused before anything else that's wrong with it" {
  expect propose_for([member(), member([0, 1], at_most: 1)], play([[0, 1]]), 2, 0, cut: [
    1,
  ]) fails conditions.Contradiction { member: 1, obstacle: :cut(1) }
}
