// Looks for a small company, which is a matter of coloring a graph. Its answer is only advice to
// casting.stet, so a mistake here can cost an actor but can't double two roles that clash.
import ./cuts
import ./script { Role }

// Coloring can take exponential time, so an attempt is given up after this many dead ends.
pub const max_dead_ends = 50_000

pub data Grouping {
  actor_of: List<Size>,  // Actors are numbered from 0.
  spare_words: Size,     // Every change has this many words more than the required gap.
  is_smallest: Bool,     // This is false if the search for a smaller company was given up.
}

// What the search may give an actor: the roles that suit them, and how many they have room for.
pub data Scope { suits: List<Bool>, room: Size }

pub fn unlimited(role_count: Size) -> Scope {
  Scope { suits: List.filled(role_count, true), room: role_count }
}

// An attempt to fit all the roles into a company.
type Attempt {
  clashes: [List<Role>],
  scopes: [Scope],
  twins: List<Size?>,  // For each actor, the last one before them who has the same scope.
  actor_of: List<Size?>,
  loads: List<Size>,  // For each actor, how many roles they have.
  // For each role and actor, how many things keep them apart: each of the actor's roles that
  // clashes with it, its not suiting them, and their having no room.
  blockers: List<List<Int>>,
  choices: List<Int>,  // For each role, how many actors have no blockers.
  dead_ends_left: Int,
}

pub type Outcome = found(List<Size>) | impossible | gave_up

fn Attempt.block(edit self, role: Role, actor: Size) {
  if @blockers[role][actor] == 0 { @choices[role] -= 1 }
  @blockers[role][actor] += 1
}

fn Attempt.unblock(edit self, role: Role, actor: Size) {
  @blockers[role][actor] -= 1
  if @blockers[role][actor] == 0 { @choices[role] += 1 }
}

fn Attempt.is_full(self, actor: Size) -> Bool { @loads[actor] == @scopes[actor].room }

fn Attempt.give(edit self, role: Role, actor: Size) {
  @actor_of[role] = actor
  @loads[actor] += 1
  for other in @clashes[role] { @block(other, actor) }
  if @is_full(actor) {
    for other in 0..@actor_of.size { @block(other, actor) }
  }
}

fn Attempt.take_back(edit self, role: Role, actor: Size) {
  if @is_full(actor) {
    for other in 0..@actor_of.size { @unblock(other, actor) }
  }

  for other in @clashes[role] { @unblock(other, actor) }
  @loads[actor] -= 1
  @actor_of[role] = none
}

// The role without an actor that has the fewest choices, and then the most clashes.
fn Attempt.hardest_role(self) -> Role? {
  var hardest: Role? = none, lowest = (Int.max_value(), 0)
  for role, actor in @actor_of {
    rank = (@choices[role], -@clashes[role].size)
    if actor is none and rank < lowest {
      hardest = role
      lowest = rank
    }
  }

  hardest
}

// Casts the remaining roles.
fn Attempt.complete(edit self) -> Outcome {
  role = @hardest_role() else return :found(@actor_of.filter_map(actor => actor))
  for actor in 0..@scopes.size {
    if @blockers[role][actor] > 0 { continue }

    // Actors with the same scope and no role yet are all alike, so only one of them is tried.
    if @twins[actor] is some(twin) and @loads[twin] == 0 { continue }
    @give(role, actor)
    outcome = @complete()
    if outcome is not :impossible { return outcome }
    @take_back(role, actor)
  }

  @dead_ends_left -= 1
  if @dead_ends_left < 0 { :gave_up } else { :impossible }
}

fn twins_among(scopes: [Scope]) -> List<Size?> {
  var twins = List<Size?>(), latest = Map<Scope, Size>()
  for actor, scope in scopes {
    twins.push(latest.get(scope))
    latest[scope] = actor
  }

  twins
}

// Looks for an actor for each role, given a scope for each actor.
pub fn fit_into(clashes: [List<Role>], scopes: [Scope], dead_ends: Int) -> Outcome {
  var attempt = Attempt {
    clashes,
    scopes,
    twins: twins_among(scopes),
    actor_of: List.filled(clashes.size, none),
    loads: List.filled(scopes.size, 0),
    blockers: List.filled(clashes.size, List.filled(scopes.size, 0)),
    choices: List.filled(clashes.size, scopes.size),
    dead_ends_left: dead_ends,
  }

  for actor, scope in scopes {
    for role, suits in scope.suits {
      if not suits or scope.room == 0 { attempt.block(role, actor) }
    }
  }

  attempt.complete()
}

fn fit(clashes: [List<Role>], size: Size, dead_ends: Int) -> Outcome {
  fit_into(clashes, List.filled(size, unlimited(clashes.size)), dead_ends)
}

// For each role, the others that it can't be doubled with.
pub fn clashes_at(leeway: [List<Int>], gap: Int) -> List<List<Role>> {
  roles = script.all_roles(leeway.size)
  roles.map(role => roles.filter(other => other != role and leeway[role][other] < gap))
}

// A clique is a list of roles that all clash with each other. This picks one from the rivals, as
// large as a quick look finds.
pub fn clique_among(
  leeway: [List<Int>],
  gap: Int,
  clashes: [List<Role>],
  rivals: [Role],
) -> List<Role> {
  var clique = List<Role>()
  for rival in rivals.sorted_by(role => -clashes[role].size) {
    if clique.all(role => leeway[rival][role] < gap) { clique.push(rival) }
  }

  clique
}

// Whether a quick look finds `size` roles that all clash, which rules out any smaller company.
fn finds_clique(leeway: [List<Int>], gap: Int, clashes: [List<Role>], size: Size) -> Bool {
  clashes.any(rivals => clique_among(leeway, gap, clashes, rivals).size + 1 >= size)
}

pub fn company_size(actor_of: [Size]) -> Size { Set.of(actor_of).size }

fn smallest_grouping(leeway: [List<Int>], gap: Size, dead_ends: Int) -> Grouping {
  clashes = clashes_at(leeway, gap)
  var actor_of = script.all_roles(leeway.size)
  loop {
    size = company_size(actor_of)
    if size == 0 or finds_clique(leeway, gap, clashes, size) { break }
    match fit(clashes, size - 1, dead_ends) {
      :found(smaller) => actor_of = smaller
      :impossible => break
      :gave_up => return Grouping { actor_of, spare_words: 0, is_smallest: false }
    }
  }

  Grouping { actor_of, spare_words: 0, is_smallest: true }
}

// The leeways between just these roles, numbered by their positions in `roles`.
pub fn among(leeway: [List<Int>], roles: [Role]) -> List<List<Int>> {
  roles.map(one => roles.map(other => leeway[one][other]))
}

// Undoes the numbering of `among`. The entry of a role that isn't in `roles` means nothing.
pub fn Grouping.renumbered(self, roles: [Role], role_count: Size) -> Grouping {
  var actor_of: List<Size> = List.filled(role_count, 0)
  for at, role in roles { actor_of[role] = @actor_of[at] }

  Grouping { ..self, actor_of }
}

// Each number of words that a change could have, from `least` upward.
pub fn change_lengths(leeway: [List<Int>], least: Int) -> List<Int> {
  var lengths = leeway.flat_map(row => row.filter(words => least <= words < Int.max_value()))
  lengths.sort_by_int(words => words)
  lengths.dedup()
  lengths
}

// Improves a grouping for `gap`, by bisecting `longer_gaps` for the longest at which `refit` finds
// a casting. `refit` is given that gap and the best casting so far.
pub fn with_longest_gap(
  take start: Grouping,
  gap: Size,
  longer_gaps: [Int],
  refit: fn(Int, [Size]) -> Outcome,
) -> Grouping {
  var best = start, low = 0, high = longer_gaps.size
  while low < high {
    middle = (low + high) / 2
    if refit(longer_gaps[middle], best.actor_of) is :found(actor_of) {
      best = Grouping { ..best, actor_of, spare_words: longer_gaps[middle] - gap }
      low = middle + 1
    } else {
      high = middle
    }
  }

  best
}

// Looks for the fewest actors, and then for the most time in their tightest change.
// `leeway[a][b]` is the longest gap at which roles a and b can be doubled. A cut role's entry in
// the result means nothing.
pub fn group(
  leeway: [List<Int>],
  gap: Size,
  cut: [Role] = [],
  dead_ends: Int = max_dead_ends,
) -> Grouping {
  kept = cuts.kept_roles(leeway.size, cut)
  kept_leeway = among(leeway, kept)
  smallest = smallest_grouping(kept_leeway, gap, dead_ends)

  // The smallest company has no actor to spare, so it can't do without its changes. That makes the
  // longest change the last gap that's worth trying.
  longer_gaps = change_lengths(kept_leeway, gap + 1)
  best = with_longest_gap(smallest, gap, longer_gaps, (longer, earlier) => {
    fit(clashes_at(kept_leeway, longer), company_size(earlier), dead_ends)
  })

  best.renumbered(kept, leeway.size)
}
