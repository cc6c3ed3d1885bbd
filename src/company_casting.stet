// Gives the roles to a real company, and to any new actors that it needs.
part of casting

// What the company file's conditions mean. These call none of the code that they judge.
spec fn may_get(member: Member, role: Role) -> Bool {
  not member.barred.has(role)
    and (member.only is not some(listed) or listed.has(role) or member.plays.has(role))
}

spec fn obeys(member: Member, actor: [Role]) -> Bool {
  (every role in member.plays { actor.has(role) })
    and (every role in actor { may_get(member, role) })
    and (member.at_most is not some(limit) or actor.size <= limit)
}

spec fn can_play(beats: [Beat], actor: [Role], gap: Int) -> Bool {
  every from in actor {
    every to in actor { from == to or can_change(beats, from, to, gap) }
  }
}

// Whether the member could have just their `plays`, none of which is cut or an earlier member's.
spec fn has_fair_plays(members: [Member], at: Int, beats: [Beat], gap: Int, cut: [Role]) -> Bool {
  0 <= at < members.size
    and obeys(members[at], members[at].plays)
    and can_play(beats, members[at].plays, gap)
    and every role in members[at].plays {
      not cut.has(role) and every earlier in 0..at { not members[earlier].plays.has(role) }
    }
}

// Whether a member with no role could take one from this actor.
spec fn could_spare(members: [Member], actor: [Role], idle: Member) -> Bool {
  actor.size > 1 and any role in actor {
    may_get(idle, role) and every member in members { not member.plays.has(role) }
  }
}

// The members come first, and only they may have no role.
spec fn is_sound(members: [Member], all_tracks: [Track], actors: [Actor], gap: Int) -> Bool {
  members.size <= actors.size and every at, actor in actors {
    (is_playable(all_tracks, actor, gap) or (actor.is_empty() and at < members.size))
      and (at >= members.size or obeys(members[at], actor))
  }
}

fn has_room(member: Member, actor: [Role]) -> Bool {
  member.at_most is not some(limit) or actor.size < limit
}

fn fixed_roles(members: [Member]) -> List<Actor> {
  proved require every at, member in members {
    every role in member.plays {
      every earlier in 0..at { not members[earlier].plays.has(role) }
    }
  }

  claim result.size == members.size and every at, member in members { result[at] == member.plays }
  claim every role: Role {
    times_cast(result, role) == if conditions.is_fixed(members, role) { 1 } else { 0 }
  }

  var actors = List<Actor>()
  for at, member in members {
    invariant every role: Role {
      times_cast(actors, role) == if conditions.is_fixed(members[..at], role) { 1 } else { 0 }
    }

    actors.push(member.plays)
  }

  actors
}

// Gives each member their `plays`, and as much as they can take of what's advised. Also returns the
// roles that are left.
fn cast_members(
  members: [Member],
  all_tracks: [Track],
  advice: search.Grouping,
  gap: Size,
  cut: [Role],
) -> (List<Actor>, List<Role>) {
  proved require every at in 0..members.size { can_have_own(members, at, all_tracks, gap, cut) }
  claim result.0.size == members.size and is_sound(members, all_tracks, result.0, gap)
  claim every role: Role {
    times_cast(result.0, role) + result.1.count_of(role)
      == if role < all_tracks.size and not cut.has(role) { 1 } else { 0 }
  }

  order = grouped_order(all_tracks.size, cut, advice)
  var actors = fixed_roles(members), rest = List<Role>()
  for done, next in order {
    invariant every role: Role {
      times_cast(actors, role) + rest.count_of(role)
        == if conditions.is_fixed(members, role) { 1 } else { order[..done].count_of(role) }
    }

    if conditions.is_fixed(members, next) { continue }
    at = advice.actor_of[next]
    if at < members.size
        and members[at].accepts(next)
        and has_room(members[at], actors[at])
        and can_take_on(all_tracks, actors[at], [next], gap) {
      actors[at].push(next)
    } else {
      rest.push(next)
    }
  }

  (actors, rest)
}

// Taking a role from someone who has several never adds an actor, or makes a change tighter.
fn employ_idle(members: [Member], all_tracks: [Track], edit actors: List<Actor>, gap: Size) {
  proved require is_sound(members, all_tracks, actors, gap)
  claim is_sound(members, all_tracks, actors, gap)
  claim every role: Role { times_cast(actors, role) == times_cast(old actors, role) }
  claim every at, member in members {
    if actors[at].is_empty() {
      every actor in actors { not could_spare(members, actor, member) }
    }
  }

  for at, member in members {
    if not actors[at].is_empty() { continue }
    (donor, position) = find_spare(members, actors, member) else continue
    role = actors[donor].remove(position)
    actors[at].push(role)
  }
}

// Returns an actor, and a position among their roles.
fn find_spare(members: [Member], actors: [Actor], idle: Member) -> (Size, Size)? {
  for donor, actor in actors {
    spare =
      actor.find_last_where(role => idle.accepts(role) and not conditions.is_fixed(members, role))
    if actor.size > 1 and spare is some(position) { return (donor, position) }
  }

  none
}

// The first actors in the result are the members, in order. The rest are new.
pub fn propose_for(
  members: [Member],
  beats: [Beat],
  role_count: Size,
  gap: Size,
  cut: [Role] = [],
) -> Casting {
  require every member in members {
    every role in member.plays { role < role_count }
  }

  // The file is only refused for a `plays` that can't be obeyed.
  claim succeeds == every at in 0..members.size { has_fair_plays(members, at, beats, gap, cut) }

  // Every condition is obeyed, and no new actor is without a role.
  claim if succeeds {
    members.size <= result.actors.size and every at, actor in result.actors {
      if at < members.size { obeys(members[at], actor) } else { not actor.is_empty() }
    }
  }

  // A cut role is never given to an actor, and every other role is given to exactly one.
  claim if succeeds {
    every role: Role {
      times_cast(result.actors, role) == if role < role_count and not cut.has(role) { 1 } else { 0 }
    }
  }

  // No actor has two roles that share the stage, or that leave less than the gap for a change.
  claim if succeeds {
    every actor in result.actors { can_play(beats, actor, gap) }
  }

  // Nobody is left without a role if they could take an unfixed one from an actor who has several.
  claim if succeeds {
    every at, member in members {
      if result.actors[at].is_empty() {
        every actor in result.actors { not could_spare(members, actor, member) }
      }
    }
  }

  all_tracks = tracks.of_every_role(beats, role_count)
  conditions.check(members, all_tracks, gap, cut)
  advice = hiring.group(members, leeways(all_tracks), gap, cut)
  (own, rest) = cast_members(members, all_tracks, advice, gap, cut)
  var actors = own + first_fit(all_tracks, one_each(rest), gap + advice.spare_words)
  employ_idle(members, all_tracks, edit actors, gap)
  Casting {
    actors: actors[..members.size].map(actor => actor.sorted()) + in_order(actors[members.size..]),
    is_smallest: advice.is_smallest,
  }
}
