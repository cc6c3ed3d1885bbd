import ./helpers { member }

// Each of three roles follows the one before, with these words in between.
fn in_turn(first: Int, second: Int) -> List<List<Int>> {
  [[-1, first, first + second], [first, -1, second], [first + second, second, -1]]
}

test "a role is left for the only actor who can't play any other" {
  found = group([member(), member(only: [0]), member(only: [0, 1])], in_turn(0, 0), 1)
  expect found.actor_of == [1, 2, 0] and found.is_smallest
}

test "a new actor is added for what the company has no room for" {
  found = group([member([1], at_most: 1)], in_turn(5, 5), 0)
  expect found.actor_of == [1, 0, 1] and found.is_smallest
}

test "a tight change between fixed roles doesn't excuse another" {
  expect group([member([0, 1]), member()], in_turn(1, 9), 0).actor_of == [0, 0, 1]
}

test "no change at all is better than the longest" {
  expect group([member(), member(), member()], in_turn(1, 9), 0).actor_of.sorted() == [0, 1, 2]
}

test "a search for fewer new actors that's given up says so" {
  // Five roles that clash in a ring need three actors, though no three of them all clash.
  ring = List.filled_by(5, a => List.filled_by(5, b => if (a - b).abs() is 1 | 4 { -1 } else { 9 }))
  expect group([member()], ring, 0).is_smallest
  expect not group([member()], ring, 0, dead_ends: 0).is_smallest

  // With no new actors, there can't be fewer.
  expect group([member(), member(), member()], ring, 0, dead_ends: 0).is_smallest
}

test "the company's few places go to the roles that would need the most new actors" {
  // Roles 0 to 9 all meet, and each could be played by anyone. Roles 10 to 19 meet nobody, but the
  // search comes to them first, since only one actor in the company will take each.
  leeway = List.filled_by(20, a => List.filled_by(20, b => if a < 10 and b < 10 { -1 } else { 9 }))
  members = List.filled_by(8, at => member(only: script.all_roles(10) + [10 + at], at_most: 1))
  found = group(members, leeway, 0, dead_ends: 300)
  expect Set.of(found.actor_of).size == 8 + 2 and found.is_smallest
}
