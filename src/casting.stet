// Gives the roles to actors. The claims here are the program's promise about doubling.
import ./rules { can_change }
import ./script { Beat, Role }
import ./search
import ./tracks { Appearance, Track, are_apart, can_double }

// The roles that one person plays.
pub type Actor = List<Role>

pub data Casting {
  actors: List<Actor>,
  is_smallest: Bool,  // This is false if a smaller company might be possible.
}

spec fn times_cast(actors: [Actor], role: Role) -> Int { actors.sum(actor => actor.count_of(role)) }

// Takes the roles in the given order, and gives each to the first actor who is free for it.
fn first_fit(all_tracks: [Track], order: [Role], gap: Size) -> List<Actor> {
  require every role in order { role < all_tracks.size }
  claim every role: Role { times_cast(result, role) == order.count_of(role) }

  claim every actor in result { is_playable(all_tracks, actor, gap) }

  var actors = List<Actor>()
  for done, next in order {
    invariant every role: Role { times_cast(actors, role) == order[..done].count_of(role) }

    free = actors.find_where(
      actor => actor.all(role => can_double(all_tracks[role], all_tracks[next], gap))
    )
    if free is some(at) { actors[at].push(next) } else { actors.push([next]) }
  }

  actors
}

spec fn is_playable(all_tracks: [Track], actor: [Role], gap: Int) -> Bool {
  (every role in actor { role < all_tracks.size }) and every one in actor {
    every other in actor {
      one == other or are_apart(all_tracks[one], all_tracks[other], gap)
    }
  }
}

// Taken a group at a time, the roles need no more actors than there are groups.
fn grouped_order(role_count: Size, grouping: search.Grouping) -> List<Role> {
  claim every role in 0..role_count { result.count_of(role) == 1 }

  script.all_roles(role_count).sorted_by(role => grouping.actor_of[role])
}

pub fn propose(beats: [Beat], role_count: Size, gap: Size) -> Casting {
  // Every role is given to exactly one actor.
  claim every role in 0..role_count { times_cast(result.actors, role) == 1 }

  // No actor has two roles that share the stage, or that leave less than the gap for a change.
  claim every actor in result.actors {
    every from in actor {
      every to in actor { from == to or can_change(beats, from, to, gap) }
    }
  }

  all_tracks = tracks.of_every_role(beats, role_count)
  leeway = all_tracks.map(one => all_tracks.map(other => tracks.leeway(one, other)))
  grouping = search.group(leeway, gap)
  actors = first_fit(all_tracks, grouped_order(role_count, grouping), gap + grouping.spare_words)
  Casting { actors, is_smallest: grouping.is_smallest }
}

// An actor finishes an appearance as one role, and next appears as another.
pub data Change { from: Role, off: Appearance, to: Role, on: Appearance }

pub fn Change.words(self) -> Int { tracks.words_between(@off, @on) }

// Lists every costume change, the tightest first.
pub fn changes(beats: [Beat], actors: [Actor]) -> List<Change> {
  var all = List<Change>()
  for actor in actors {
    evening = actor
      .flat_map(role => Track(beats, role).appearances.map(appearance => (role, appearance)))
      .sorted_by(((_, appearance)) => appearance.first)
    for at in 1..evening.size {
      (from, off) = evening[at - 1]
      (to, on) = evening[at]
      if from != to { all.push(Change { from, off, to, on }) }
    }
  }

  all.sorted_by(change => (change.words(), change.off.last))
}
