import sim
import ./puzzles

test "reshuffling solves each small puzzle that can be solved, from any start" (_round: u8) {
  puzzle = puzzles.draw()
  earlier = puzzle.clashes.map(_ => Size(Sim.below(6)))
  match fit_into(puzzle.clashes, puzzle.scopes, earlier, 500) {
    some(actor_of) => expect puzzle.is_solved_by(actor_of)
    none => expect not puzzle.has_solution()
  }
}
