// Looks for a casting by letting each role that has no actor push others out. It can't show that
// there's none, but it often finds one where search.stet is stuck with a bad early choice, such as
// giving an easy role to an actor who only has room for one.
import random
import ./script { Role }
import ./search { Scope }

type Shuffle {
  clashes: [List<Role>],
  scopes: [Scope],
  actor_of: List<Size?>,
  roles_of: List<List<Role>>,
  // A role gains weight each time that it's pushed out, so the hard ones end up keeping their
  // actors.
  weights: List<Int>,
  waiting: Deque<Role> = Deque(),
  dice: random.Rng = random.new(0),  // The seed is fixed, so that the result is too.
}

fn Shuffle.lightest_role(self, actor: Size) -> Role? {
  @roles_of[actor].min_by(role => @weights[role])
}

// For each actor, the weight that the role would push out, or none if it can't go to them.
fn Shuffle.costs(self, role: Role) -> List<Int?> {
  var rivals = List.filled(@scopes.size, 0)
  for other in @clashes[role] {
    if @actor_of[other] is some(actor) { rivals[actor] += @weights[other] }
  }

  List.filled_by(@scopes.size, actor => {
    if not @scopes[actor].suits[role] { return none }
    if rivals[actor] > 0 or @roles_of[actor].size < @scopes[actor].room { return rivals[actor] }
    @weights[try @lightest_role(actor)]
  })
}

fn Shuffle.cheapest_actor(edit self, role: Role) -> Size? {
  var cheapest = List<Size>(), least = Int.max_value()
  for actor, price in @costs(role) {
    cost = price else continue
    if cost < least { cheapest.clear() }
    if cost <= least { cheapest.push(actor) }
    least = min(least, cost)
  }

  @dice.choice(cheapest)
}

fn Shuffle.any_actor(edit self, role: Role) -> Size? {
  var possible = List<Size>()
  for actor, price in @costs(role) {
    if price is not none { possible.push(actor) }
  }

  @dice.choice(possible)
}

fn Shuffle.push_out(edit self, role: Role, actor: Size) {
  @roles_of[actor].retain(other => other != role)
  @actor_of[role] = none
  @weights[role] += 1
  @waiting.push_back(role)
}

fn Shuffle.give(edit self, role: Role, actor: Size) {
  for other in @clashes[role] {
    if @actor_of[other] == actor { @push_out(other, actor) }
  }

  if @roles_of[actor].size == @scopes[actor].room and @lightest_role(actor) is some(other) {
    @push_out(other, actor)
  }

  @roles_of[actor].push(role)
  @actor_of[role] = actor
}

// The cheapest moves can go round in a circle. So up to this many more are made once they've run
// out, some of them at random.
const last_tries = 500

// Returns an actor for each role, or none if it runs out of moves. It starts from as much of
// `earlier` as still fits, which is a casting for another company or gap.
pub fn fit_into(
  clashes: [List<Role>],
  scopes: [Scope],
  earlier: [Size],
  moves: Int,
) -> List<Size>? {
  var shuffle = Shuffle {
    clashes,
    scopes,
    actor_of: List.filled(clashes.size, none),
    roles_of: List.filled(scopes.size, []),
    weights: List.filled(clashes.size, 1),
  }

  for role, actor in earlier {
    if shuffle.costs(role).get(actor) is some(some(0)) {
      shuffle.give(role, actor)
    } else {
      shuffle.waiting.push_back(role)
    }
  }

  for done in 0..moves + min(moves, last_tries) {
    role = shuffle.waiting.pop_front() else break
    is_random = done >= moves and shuffle.dice.below(4) == 0
    actor = if is_random { shuffle.any_actor(role) } else { shuffle.cheapest_actor(role) }
    shuffle.give(role, try actor)
  }

  if shuffle.waiting.is_empty() { shuffle.actor_of.filter_map(actor => actor) } else { none }
}
