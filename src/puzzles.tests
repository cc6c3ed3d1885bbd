// Small casting problems drawn at random, and the slow way to solve them.
import sim
import ./script { Role }
import ./search { Scope }

pub data Puzzle { clashes: List<List<Role>>, scopes: List<Scope> }

// Up to six roles and four actors, some of whom are alike.
pub fn draw() -> Puzzle {
  count = Sim.below(7)
  var clashes = List.filled(count, List<Role>()), scopes = List<Scope>()
  for a in 0..count {
    for b in 0..a {
      if Sim.below(3) > 0 { continue }
      clashes[a].push(b)
      clashes[b].push(a)
    }
  }

  for _ in 0..1 + Sim.below(4) {
    suits = List.filled_by(count, _ => Sim.below(4) > 0)
    scopes.push(sim.one_of(scopes + [Scope { suits, room: Sim.below(5) }]))
  }

  Puzzle { clashes, scopes }
}

// Whether these are allowed as the actors of the first few roles.
fn Puzzle.allows(self, actor_of: [Size]) -> Bool {
  script.all_roles(actor_of.size).all(role => {
    actor = actor_of[role]
    @scopes[actor].suits[role]
      and actor_of.count(each => each == actor) <= @scopes[actor].room
      and @clashes[role].all(other => actor_of.get(other) != actor)
  })
}

pub fn Puzzle.is_solved_by(self, actor_of: [Size]) -> Bool {
  actor_of.size == @clashes.size and @allows(actor_of)
}

pub fn Puzzle.has_solution(self, start: [Size] = []) -> Bool {
  if not @allows(start) { return false }
  start.size == @clashes.size
    or script.all_roles(@scopes.size).any(actor => @has_solution(start + [actor]))
}
