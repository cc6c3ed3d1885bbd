// Says where a script puts a role, for the claims in other modules. None of this runs, and it calls
// none of the code that it judges, so that one slip can't change both.
import ./script { Beat, Event, Role, words_before }

// The role speaks or acts on stage, so it must have come on by now.
pub spec fn is_seen(event: Event, role: Role) -> Bool {
  event is :speech(roles) | :business(roles) and roles.has(role)
}

pub spec fn is_voice(event: Event, role: Role) -> Bool {
  event is :voice(roles) and roles.has(role)
}

// The event names the role as one that's on stage, or may be.
pub spec fn is_placed(event: Event, role: Role) -> Bool {
  is_seen(event, role)
    or (event is :entrance(roles) | :possible_entrance(roles) and roles.has(role))
}

// Only a clear exit or a heading takes a role off.
pub spec fn is_dismissed(event: Event, role: Role) -> Bool {
  event is :new_scene
    or (event is :exit(leaving) and leaving.has(role))
    or (event is :exit_all_but(staying) and not staying.has(role))
}

pub spec fn may_leave(event: Event, role: Role) -> Bool {
  event is :unclear_exit(roles) and (roles.is_empty() or roles.has(role))
}

// Whether the role has been on or heard in this scene, once the first `count` beats are over.
pub spec fn is_nearby(beats: [Beat], role: Role, count: Int) -> Bool {
  if count <= 0 or count > beats.size { return false }
  event = beats[count - 1].event
  is_placed(event, role)
    or is_voice(event, role)
    or (event is not :new_scene and is_nearby(beats, role, count - 1))
}

// An entrance that names nobody brings on whoever has been on or heard in the scene.
pub spec fn comes_on(beats: [Beat], role: Role, at: Int) -> Bool {
  0 <= at < beats.size
    and (is_placed(beats[at].event, role)
      or (beats[at].event is :unnamed_entrance and is_nearby(beats, role, at)))
}

// Whether the role has come on and not been taken off, once the first `count` beats are over.
pub spec fn is_on(beats: [Beat], role: Role, count: Int) -> Bool {
  if count <= 0 or count > beats.size { return false }
  comes_on(beats, role, count - 1)
    or (is_on(beats, role, count - 1) and not is_dismissed(beats[count - 1].event, role))
}

// Whether the script leaves no doubt that the role is on, once the first `count` beats are over.
pub spec fn is_surely_on(beats: [Beat], role: Role, count: Int) -> Bool {
  if count <= 0 or count > beats.size { return false }
  event = beats[count - 1].event
  is_seen(event, role)
    or (event is :entrance(roles) and roles.has(role))
    or (is_surely_on(beats, role, count - 1)
      and not is_dismissed(event, role)
      and not may_leave(event, role))
}

// Whether the role is about to turn up with no entrance: it's off during this beat, and is seen
// before anything says that it's off or that it comes on.
pub spec fn lacks_entrance(beats: [Beat], role: Role, at: Int) -> Bool {
  decreases beats.size - at

  if at < 0 or at + 1 >= beats.size { return false }
  not is_on(beats, role, at + 1)
    and not is_dismissed(beats[at].event, role)
    and not is_voice(beats[at].event, role)
    and (is_seen(beats[at + 1].event, role) or lacks_entrance(beats, role, at + 1))
}

// A role is still on stage while it makes its exit, but not during a heading.
pub spec fn is_on_stage(beats: [Beat], role: Role, at: Int) -> Bool {
  0 <= at < beats.size
    and (is_on(beats, role, at + 1)
      or (is_on(beats, role, at) and beats[at].event is not :new_scene)
      or lacks_entrance(beats, role, at))
}

// Whether the role needs its actor at this beat, because it's on stage or because it's heard.
pub spec fn is_needed(beats: [Beat], role: Role, at: Int) -> Bool {
  0 <= at < beats.size and (is_on_stage(beats, role, at) or is_voice(beats[at].event, role))
}

// An actor can go from one role to the other: they're never needed at the same beat, and whenever
// `to` is needed after `from`, at least `gap` words are spoken in between.
pub spec fn can_change(beats: [Beat], from: Role, to: Role, gap: Int) -> Bool {
  every off in 0..beats.size {
    every on in off..beats.size {
      if is_needed(beats, from, off) and is_needed(beats, to, on) {
        off < on and words_before(beats, on) - words_before(beats, off + 1) >= gap
      }
    }
  }
}

// An actor with these roles is needed as `from` at the beat `off`, and next as `to` at the beat
// `on`.
pub spec fn is_change(
  beats: [Beat],
  actor: [Role],
  from: Role,
  off: Int,
  to: Role,
  on: Int,
) -> Bool {
  from != to
    and actor.has(from)
    and actor.has(to)
    and off < on
    and is_needed(beats, from, off)
    and is_needed(beats, to, on)
    and every role in actor {
      every at in off + 1..on { not is_needed(beats, role, at) }
    }
}

// The harms that the rules above must never do, put without reference to how they work.

// Whoever speaks, acts or may have entered is on stage until a clear exit or a heading, whatever
// unclear exits come between.
pub proof fn nobody_is_lost(beats: [Beat], role: Role, since: Size, at: Size) {
  require since <= at < beats.size, is_placed(beats[since].event, role)
  require every k in since + 1..=at { not is_dismissed(beats[k].event, role) }
  claim is_on(beats, role, at + 1) and is_on_stage(beats, role, at)
}

// A role is only on stage in a scene that has a speech of its own or a direction that puts it
// there, or in which its voice is followed by an entrance with no name.
pub proof fn nobody_strays_into_a_scene(beats: [Beat], role: Role, first: Size, end: Size) {
  require first <= end <= beats.size
  require first == 0 or beats[first - 1].event is :new_scene
  require end == beats.size or beats[end].event is :new_scene
  require every at in first..end { not is_placed(beats[at].event, role) }
  require every at in first..end {
    if beats[at].event is :unnamed_entrance {
      every k in first..at { not is_voice(beats[k].event, role) }
    }
  }

  claim every at in first..end { not is_on_stage(beats, role, at) }
}

// After a clear exit, a role is off right up to its next entrance, unless something in between
// shows that it may be back.
pub proof fn nobody_lingers(beats: [Beat], role: Role, exit: Size, end: Size) {
  require exit < end <= beats.size, is_dismissed(beats[exit].event, role)
  require end == beats.size or beats[end].event is :entrance(roles) and roles.has(role)
  require every at in exit..end {
    not is_placed(beats[at].event, role) and beats[at].event is not :unnamed_entrance
  }

  claim every at in exit + 1..end { not is_on_stage(beats, role, at) }
}

// An entrance that names nobody may be that of anyone who has been seen or heard in the scene.
pub proof fn nobody_is_left_outside(beats: [Beat], role: Role, since: Size, at: Size) {
  require since < at < beats.size, beats[at].event is :unnamed_entrance
  require is_placed(beats[since].event, role) or is_voice(beats[since].event, role)
  require every k in since..at { beats[k].event is not :new_scene }
  claim is_on(beats, role, at + 1)
}
