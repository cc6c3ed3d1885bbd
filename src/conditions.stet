// The actors in a real company, and the conditions on what they play.
import ./script { Role }
import ./tracks { Track, are_apart, can_double }

pub type Limit = Size where it >= 1

// An actor in the company file. Each list of roles is sorted, and has no repeats.
pub data Member {
  name: Text,
  line: Size,
  plays: List<Role> = [],
  only: List<Role>? = none,
  barred: List<Role> = [],  // the roles under `never`
  at_most: Limit? = none,
} where every role in plays { plays.count(each => each == role) == 1 }

// Why an actor can't have the roles under their `plays`.
pub type Obstacle =
  | cut(Role)
  | taken(Role, by: Size)  // An earlier actor plays it.
  | barred(Role)
  | too_many
  | clash(Role, Role)

pub data Contradiction { member: Size, obstacle: Obstacle }

// Whether the actor at this position can have all that they play. If everyone can, the whole file
// can be obeyed, since new actors could take the other roles.
pub spec fn can_have_own(
  members: [Member],
  at: Int,
  all_tracks: [Track],
  gap: Int,
  cut: [Role],
) -> Bool {
  if at < 0 or at >= members.size { return false }
  member = members[at]
  (member.at_most is not some(limit) or member.plays.size <= limit) and every role in member.plays {
    role < all_tracks.size
      and not cut.has(role)
      and not member.barred.has(role)
      and (every earlier in 0..at { not members[earlier].plays.has(role) })
      and every other in member.plays {
        other < all_tracks.size
          and (role == other or are_apart(all_tracks[role], all_tracks[other], gap))
      }
  }
}

fn find_obstacle(
  members: [Member],
  at: Size,
  all_tracks: [Track],
  gap: Size,
  cut: [Role],
) -> Obstacle? {
  require at < members.size, every role in members[at].plays { role < all_tracks.size }
  claim (result is none) == can_have_own(members, at, all_tracks, gap, cut)

  member = members[at]
  if member.plays.first_where(role => cut.has(role)) is some(role) { return :cut(role) }
  if member.at_most is some(limit) and member.plays.size > limit { return :too_many }
  for role in member.plays {
    if member.barred.has(role) { return :barred(role) }
    if members[..at].find_where(earlier => earlier.plays.has(role)) is some(by) {
      return :taken(role, by)
    }

    for other in member.plays {
      if other != role and not can_double(all_tracks[role], all_tracks[other], gap) {
        return :clash(role, other)
      }
    }
  }

  none
}

// Fails at the first actor whose `plays` can't be obeyed.
pub fn check(members: [Member], all_tracks: [Track], gap: Size, cut: [Role] = []) {
  require every member in members {
    every role in member.plays { role < all_tracks.size }
  }

  claim succeeds == every at in 0..members.size { can_have_own(members, at, all_tracks, gap, cut) }

  for at in 0..members.size {
    if find_obstacle(members, at, all_tracks, gap, cut) is some(obstacle) {
      fail Contradiction { member: at, obstacle }
    }
  }
}

pub fn is_fixed(members: [Member], role: Role) -> Bool {
  members.any(member => member.plays.has(role))
}

// Whether the actor may be given a role that isn't under their `plays`.
pub fn Member.accepts(self, role: Role) -> Bool {
  not @barred.has(role) and (@only is not some(roles) or roles.has(role))
}
