// Gives the roles to a real company, and to any new actors that it needs.
part of casting

// What the company file's conditions mean. These call none of the code that they judge.
spec fn may_get(member: Member, role: Role) -> Bool {
  not member.barred.has(role)
    and (member.only is not some(listed) or listed.has(role) or member.plays.has(role))
}

spec fn obeys(member: Member, actor: [Role]) -> Bool {
  (every role in member.plays { actor.has(role) })
    and (every role in actor { may_get(member, role) })
    and (member.at_most is not some(limit) or actor.size <= limit)
}

// The members come first, and only they may have no role.
spec fn is_sound(members: [Member], all_tracks: [Track], actors: [Actor], gap: Int) -> Bool {
  members.size <= actors.size and every at, actor in actors {
    (is_playable(all_tracks, actor, gap) or (actor.is_empty() and at < members.size))
      and (at >= members.size or obeys(members[at], actor))
  }
}

fn has_room(member: Member, actor: [Role]) -> Bool {
  member.at_most is not some(limit) or actor.size < limit
}

// Gives each member their `plays`, and as much as they can take of what's advised. Also returns the
// roles that are left.
fn cast_members(
  members: [Member],
  all_tracks: [Track],
  advice: search.Grouping,
  gap: Size,
) -> (List<Actor>, List<Role>) {
  proved require every at in 0..members.size { can_have_own(members, at, all_tracks, gap) }
  claim result.0.size == members.size and is_sound(members, all_tracks, result.0, gap)
  claim every role: Role {
    times_cast(result.0, role) + result.1.count_of(role)
      == if role < all_tracks.size { 1 } else { 0 }
  }

  var actors: List<Actor> = members.map(member => member.plays), rest = List<Role>()
  for next in grouped_order(all_tracks.size, advice) {
    if conditions.is_fixed(members, next) { continue }
    at = advice.actor_of[next]
    if at < members.size
        and members[at].accepts(next)
        and has_room(members[at], actors[at])
        and can_take_on(all_tracks, actors[at], [next], gap) {
      actors[at].push(next)
    } else {
      rest.push(next)
    }
  }

  (actors, rest)
}

// Whether a member with no role could take one from this actor.
spec fn could_spare(members: [Member], actor: [Role], idle: Member) -> Bool {
  actor.size > 1 and any role in actor {
    may_get(idle, role) and every member in members { not member.plays.has(role) }
  }
}

// Taking a role from someone who has several never adds an actor, or makes a change tighter.
fn employ_idle(members: [Member], all_tracks: [Track], edit actors: List<Actor>, gap: Size) {
  proved require is_sound(members, all_tracks, actors, gap)
  claim is_sound(members, all_tracks, actors, gap)
  claim every role: Role { times_cast(actors, role) == times_cast(old actors, role) }
  claim every at, member in members {
    if actors[at].is_empty() {
      every actor in actors { not could_spare(members, actor, member) }
    }
  }

  for at, member in members {
    if not actors[at].is_empty() { continue }
    (donor, position) = find_spare(members, actors, member) else continue
    role = actors[donor].remove(position)
    actors[at].push(role)
  }
}

// Returns an actor, and a position among their roles.
fn find_spare(members: [Member], actors: [Actor], idle: Member) -> (Size, Size)? {
  for donor, actor in actors {
    spare =
      actor.find_last_where(role => idle.accepts(role) and not conditions.is_fixed(members, role))
    if actor.size > 1 and spare is some(position) { return (donor, position) }
  }

  none
}

// The first actors in the result are the members, in order. The rest are new.
pub fn propose_for(members: [Member], beats: [Beat], role_count: Size, gap: Size) -> Casting {
  all_tracks = tracks.of_every_role(beats, role_count)
  conditions.check(members, all_tracks, gap)
  advice = hiring.group(members, leeways(all_tracks), gap)
  (own, rest) = cast_members(members, all_tracks, advice, gap)
  var actors = own + first_fit(all_tracks, one_each(rest), gap + advice.spare_words)
  employ_idle(members, all_tracks, edit actors, gap)
  Casting {
    actors: actors[..members.size].map(actor => actor.sorted()) + in_order(actors[members.size..]),
    is_smallest: advice.is_smallest,
  }
}
