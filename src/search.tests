import sim
import ./puzzles

type Few = Int where 0 <= it <= 6

// Every way to share out `count` roles.
fn all_groupings(count: Int) -> List<List<Size>> {
  if count == 0 { return [[]] }
  var groupings = List<List<Size>>()
  for start in all_groupings(count - 1) {
    for actor in 0..=Set.of(start).size { groupings.push(start + [actor]) }
  }

  groupings
}

fn least_leeway(leeway: [List<Int>], actor_of: [Size]) -> Int {
  var least = Int.max_value()
  for a in 0..actor_of.size {
    for b in 0..a {
      if actor_of[a] == actor_of[b] { least = min(least, leeway[a][b]) }
    }
  }

  least
}

test "the search does as well as trying every grouping" (count: Few) {
  var leeway = List.filled(count, List.filled(count, -1))
  for a in 0..count {
    for b in 0..a {
      leeway[a][b] = Sim.below(7) - 1
      leeway[b][a] = leeway[a][b]
    }
  }

  gap = Sim.below(4)
  allowed = all_groupings(count).filter(each => least_leeway(leeway, each) >= gap)
  found = group(leeway, gap)
  expect found.is_smallest and least_leeway(leeway, found.actor_of) >= gap
  expect allowed.map(each => Set.of(each).size).min() == Set.of(found.actor_of).size

  smallest = allowed.filter(each => Set.of(each).size == Set.of(found.actor_of).size)
  expect smallest.map(each => least_leeway(leeway, each)).max()
    == least_leeway(leeway, found.actor_of)
}

test "a search that's given up says so" {
  // Five roles that clash in a ring need three actors, though no three of them all clash.
  ring = List.filled_by(5, a => List.filled_by(5, b => if (a - b).abs() is 1 | 4 { -1 } else { 9 }))
  expect group(ring, 0).is_smallest and company_size(group(ring, 0).actor_of) == 3

  hurried = group(ring, 0, dead_ends: 0)
  expect not hurried.is_smallest and least_leeway(ring, hurried.actor_of) == 9
}

test "roles are fitted to actors with scopes whenever they can be" (_round: u8) {
  puzzle = puzzles.draw()
  match fit_into(puzzle.clashes, puzzle.scopes, max_dead_ends) {
    :found(actor_of) => expect puzzle.is_solved_by(actor_of)
    outcome => expect outcome == :impossible and not puzzle.has_solution()
  }
}
