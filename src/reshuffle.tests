import sim
import ./puzzles

test "reshuffling solves each small puzzle that can be solved, from any start" (_round: u8) {
  puzzle = puzzles.draw()
  earlier = puzzle.clashes.map(_ => Size(Sim.below(6)))
  match fit_into(puzzle.clashes, puzzle.scopes, earlier, 500) {
    some(actor_of) => expect puzzle.is_solved_by(actor_of)
    none => expect not puzzle.has_solution()
  }
}

test "two sets of roles can swap actors, where the cheapest moves only go round in a circle" {
  puzzle = puzzles.Puzzle {
    clashes: [[2, 3, 4], [2, 3, 4], [0, 1], [0, 1], [0, 1]],
    scopes: [2, 3].map(room => Scope { suits: List.filled(5, true), room }),
  }

  expect fit_into(puzzle.clashes, puzzle.scopes, [1, 1, 0, 0, 0], 500) == [0, 0, 1, 1, 1]
}
