// Gives the roles to actors. The claims here are the program's promise about doubling.
part company_casting

import ./conditions { Member, can_have_own }
import ./cuts
import ./hiring
import ./rules { can_change }
import ./script { Beat, Role }
import ./search
import ./tracks { Track, are_apart, can_double }

// The roles that one person plays.
pub type Actor = List<Role>

pub data Casting {
  actors: List<Actor>,
  is_smallest: Bool,  // This is false if a smaller company might be possible.
}

spec fn times_cast(actors: [Actor], role: Role) -> Int { actors.sum(actor => actor.count_of(role)) }

// Takes the workloads in the given order, and gives each to the first actor who is free for all of
// its roles.
fn first_fit(all_tracks: [Track], workloads: [Actor], gap: Size) -> List<Actor> {
  proved require every roles in workloads { is_playable(all_tracks, roles, gap) }
  claim every role: Role { times_cast(result, role) == times_cast(workloads, role) }
  claim every actor in result { is_playable(all_tracks, actor, gap) }
  claim all_clash(all_tracks, result, gap)

  var actors = List<Actor>()
  for next in workloads {
    free = actors.find_where(actor => can_take_on(all_tracks, actor, next, gap))
    if free is some(at) { actors[at].extend(next) } else { actors.push(next) }
  }

  actors
}

fn can_take_on(all_tracks: [Track], actor: [Role], more: [Role], gap: Size) -> Bool {
  proved require every role in actor { role < all_tracks.size }
  proved require every role in more { role < all_tracks.size }
  claim result == not clash(all_tracks, actor, more, gap)

  actor.all(one => more.all(other => can_double(all_tracks[one], all_tracks[other], gap)))
}

spec fn clash(all_tracks: [Track], actor: [Role], more: [Role], gap: Int) -> Bool {
  any one in actor {
    any other in more {
      one < all_tracks.size
        and other < all_tracks.size
        and not are_apart(all_tracks[one], all_tracks[other], gap)
    }
  }
}

spec fn all_clash(all_tracks: [Track], actors: [Actor], gap: Int) -> Bool {
  every later in 0..actors.size {
    every earlier in 0..later { clash(all_tracks, actors[earlier], actors[later], gap) }
  }
}

spec fn is_playable(all_tracks: [Track], actor: [Role], gap: Int) -> Bool {
  not actor.is_empty() and (every role in actor { role < all_tracks.size }) and every one in actor {
    every other in actor {
      one == other or are_apart(all_tracks[one], all_tracks[other], gap)
    }
  }
}

// Taken a group at a time, the roles need no more actors than there are groups.
fn grouped_order(role_count: Size, cut: [Role], grouping: search.Grouping) -> List<Role> {
  claim every role: Role {
    result.count_of(role) == if role < role_count and not cut.has(role) { 1 } else { 0 }
  }

  cuts.kept_roles(role_count, cut).sorted_by(role => grouping.actor_of[role])
}

fn one_each(roles: [Role]) -> List<Actor> {
  claim every role: Role { times_cast(result, role) == roles.count_of(role) }
  claim every actor in result { actor is [role] and roles.has(role) }

  var actors = List<Actor>()
  for next in roles { actors.push([next]) }

  actors
}

// Sorts each actor's roles, and then the actors by their first roles.
fn in_order(actors: [Actor]) -> List<Actor> {
  claim every role: Role { times_cast(result, role) == times_cast(actors, role) }
  claim every actor in result {
    any same in actors { is_permutation(actor, same) }
  }

  var tidy = List<Actor>()
  for actor in actors { tidy.push(actor.sorted()) }

  tidy.sorted()
}

// Whether one person could play the roles of both actors.
spec fn could_merge(beats: [Beat], actor: [Role], colleague: [Role], gap: Int) -> Bool {
  every one in actor {
    every other in colleague {
      can_change(beats, one, other, gap) and can_change(beats, other, one, gap)
    }
  }
}

fn leeways(all_tracks: [Track]) -> List<List<Int>> {
  all_tracks.map(one => all_tracks.map(other => tracks.leeway(one, other)))
}

pub fn propose(beats: [Beat], role_count: Size, gap: Size, cut: [Role] = []) -> Casting {
  // A cut role is never given to an actor, and every other role is given to exactly one.
  claim every role in 0..role_count {
    times_cast(result.actors, role) == if cut.has(role) { 0 } else { 1 }
  }

  // No actor has two roles that share the stage, or that leave less than the gap for a change.
  claim every actor in result.actors {
    every from in actor {
      every to in actor { from == to or can_change(beats, from, to, gap) }
    }
  }

  // Nobody is hired in vain: every actor has a role, and no two could be replaced by one.
  claim every actor in result.actors {
    not actor.is_empty() and every role in actor { role < role_count }
  }

  claim every later, actor in result.actors {
    every earlier in 0..later { not could_merge(beats, result.actors[earlier], actor, gap) }
  }

  all_tracks = tracks.of_every_role(beats, role_count)
  grouping = search.group(leeways(all_tracks), gap, cut)
  singles = one_each(grouped_order(role_count, cut, grouping))
  advised = in_order(first_fit(all_tracks, singles, gap + grouping.spare_words))

  // If the search was cut short, it may have left two actors whose roles one could play.
  Casting { actors: first_fit(all_tracks, advised, gap), is_smallest: grouping.is_smallest }
}
