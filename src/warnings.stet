// Finds the places where a script's directions don't account for who is on stage.
import ./rules
import ./script { Beat, Event, Role }
import ./stage { Place }

pub table Problem         | message: Str {
  speaks_without_entering | "speaks without entering"
  acts_without_entering   | "on stage without entering"
  named_while_off         | "named in a direction, but not counted as present"
  enters_twice            | "enters without having left"
  may_have_entered        | "unclear entrance, counted as present"
  may_have_left           | "unclear exit, counted as still present"
  never_left              | "no exit, counted as present until this heading"
}

// `at` is the position of a beat.
pub data Warning { at: Size, problem: Problem }

fn problem_with(event: Event, role: Role, before: Place) -> Problem? {
  is_off = not before.is_present()
  match event {
    :speech(roles) if is_off and roles.has(role) => :speaks_without_entering
    :business(roles) if is_off and roles.has(role) => :acts_without_entering
    :mention(roles) if is_off and roles.has(role) => :named_while_off
    :entrance(roles) if before == :on and roles.has(role) => :enters_twice
    :possible_entrance(_) | :unnamed_entrance
      if is_off and before.after(event, role).is_present() => :may_have_entered
    :unclear_exit(roles) if not is_off and (roles.is_empty() or roles.has(role)) => :may_have_left
    :new_scene if not is_off => :never_left
    else => none
  }
}

spec fn speaks_while_off(beats: [Beat], role: Role, at: Int) -> Bool {
  0 <= at < beats.size
    and beats[at].event is :speech(speakers)
    and speakers.has(role)
    and not rules.is_on(beats, role, at)
}

// Whether the role has been on since a clear entrance, or since a beat that has a warning.
spec fn is_explained(beats: [Beat], role: Role, warnings: [Warning], count: Int) -> Bool {
  any since in 0..min(count, beats.size) {
    ((beats[since].event is :entrance(roles) and roles.has(role))
        or any warning in warnings { warning.at == since })
      and every at in since + 1..min(count, beats.size) {
        not rules.is_dismissed(beats[at].event, role)
      }
  }
}

pub fn for_role(beats: [Beat], role: Role) -> List<Warning> {
  // A speech is reported if, and only if, its speaker isn't present when it begins.
  claim every at: Size {
    result.has(Warning { at, problem: :speaks_without_entering })
      == speaks_while_off(beats, role, at)
  }

  // Nobody gets on stage unnoticed, even if a doubtful direction stands in for their entrance.
  claim every count in 0..=beats.size {
    if rules.is_on(beats, role, count) { is_explained(beats, role, result, count) }
  }

  // An unclear exit is reported for those whom it could move, and a heading for those it takes off.
  claim every at, beat in beats {
    result.has(Warning { at, problem: :may_have_left })
      == (rules.may_leave(beat.event, role) and rules.is_on(beats, role, at))
  }

  claim every at, beat in beats {
    result.has(Warning { at, problem: :never_left })
      == (beat.event is :new_scene and rules.is_on(beats, role, at))
  }

  var warnings = List<Warning>(), place = Place.away
  for now, beat in beats {
    invariant place.is_right(beats, role, now)
    invariant every count in 0..=now {
      if rules.is_on(beats, role, count) { is_explained(beats, role, warnings, count) }
    }

    if problem_with(beat.event, role, place) is some(problem) {
      warnings.push(Warning { at: now, problem })
    }

    place = place.after(beat.event, role)
  }

  warnings
}

// A label such as ALL speaks on stage at this beat, and none of the roles is there or presumed to
// be.
spec fn is_spoken_by_nobody(beats: [Beat], role_count: Size, at: Int) -> Bool {
  0 <= at < beats.size
    and beats[at].event is :speech([])
    and every role in 0..role_count { not rules.is_on_stage(beats, role, at) }
}

fn spoken_by_nobody(beats: [Beat], role_count: Size) -> List<Size> {
  claim every at: Size { result.has(at) == is_spoken_by_nobody(beats, role_count, at) }

  var found = List<Size>()
  for at, beat in beats {
    if beat.event is :speech([]) { found.push(at) }
  }

  for role in 0..role_count {
    if found.is_empty() { break }
    presence = stage.follow(beats, role)
    found.retain(at => presence[at] is :absent | :heard)
  }

  found
}

// The beats at which to report that ALL speaks without entering.
pub fn for_all(beats: [Beat], role_count: Size) -> List<Size> {
  // Every speech on an empty stage is reported, and nothing else is.
  claim every at in result { is_spoken_by_nobody(beats, role_count, at) }
  claim every at in 0..beats.size {
    if is_spoken_by_nobody(beats, role_count, at) {
      any each in result { beats[each].label_line == beats[at].label_line }
    }
  }

  // No speech is reported twice.
  claim every later, at in result {
    every earlier in 0..later { beats[result[earlier]].label_line != beats[at].label_line }
  }

  var first_beats = List<Size>(), labels = Set<Size>()
  found = spoken_by_nobody(beats, role_count)
  for done, at in found {
    invariant every each in first_beats { found.has(each) }
    invariant every line: Size {
      labels.has(line) == any each in first_beats { beats[each].label_line == line }
    }

    invariant every k in 0..done { labels.has(beats[found[k]].label_line) }

    if labels.has(beats[at].label_line) { continue }
    labels.add(beats[at].label_line)
    first_beats.push(at)
  }

  first_beats
}
