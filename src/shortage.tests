import sim
import ./puzzles

test "a shortage is never found where there's a casting" (_round: u8) {
  puzzle = puzzles.draw()
  count = puzzle.clashes.size
  leeway =
    puzzle.clashes.map(rivals => List.filled_by(count, b => if rivals.has(b) { -1 } else { 0 }))
  new_actors = Sim.below(3)
  scopes = puzzle.scopes + List.filled(new_actors, search.unlimited(count))
  if is_certain(leeway, 0, puzzle.scopes, new_actors) {
    expect not puzzles.Puzzle { ..puzzle, scopes }.has_solution()
  }
}

// Twelve roles, in scenes of four.
fn scenes() -> List<List<Int>> {
  List.filled_by(12, a => List.filled_by(12, b => if a / 4 == b / 4 { -1 } else { 0 }))
}

test "each scene needs its share of the company's room" {
  scopes = List.filled(3, Scope { ..search.unlimited(12), room: 2 })
  expect is_certain(scenes(), 0, scopes, 1) and not is_certain(scenes(), 0, scopes, 2)
}

test "an actor doesn't count toward a scene in which no role suits them" {
  scopes = List.filled(4, Scope { suits: List.filled_by(12, role => role < 10), room: 12 })
  expect is_certain(scenes(), 0, scopes, 1) and not is_certain(scenes(), 0, scopes, 2)
}
