// Takes out the lines of roles that are cut. Nobody will speak those words, so they mustn't count
// as time for a costume change.
import ./rules { is_on_stage }
import ./script { Beat, Role }
import ./stage

// A label such as ALL stands for whoever is on stage, and here those are all cut.
spec fn is_cut_chorus(beats: [Beat], role_count: Size, cut: [Role], at: Int) -> Bool {
  0 <= at < beats.size
    and beats[at].event is :speech([])
    and (any role in cut { is_on_stage(beats, role, at) })
    and every role in 0..role_count { cut.has(role) or not is_on_stage(beats, role, at) }
}

// The beat's label names roles, and all of them are cut.
spec fn has_cut_label(beat: Beat, cut: [Role]) -> Bool {
  beat.event is :speech(speakers) | :voice(speakers)
    and speakers.size > 0
    and every role in speakers { cut.has(role) }
}

// For each beat, whether any of these roles is on stage.
fn any_on_stage(beats: [Beat], roles: [Role]) -> List<Bool> {
  claim result.size == beats.size
  claim every at in 0..beats.size {
    result[at] == any role in roles { is_on_stage(beats, role, at) }
  }

  var found = List.filled(beats.size, false)
  for role in roles {
    for at, presence in stage.follow(beats, role) {
      if presence is :present | :presumed { found[at] = true }
    }
  }

  found
}

// The roles that still need an actor, in order.
pub fn kept_roles(role_count: Size, cut: [Role]) -> List<Role> {
  claim every role: Role {
    result.count_of(role) == if role < role_count and not cut.has(role) { 1 } else { 0 }
  }

  script.all_roles(role_count).filter(role => not cut.has(role))
}

// A line that's cut keeps its beat, with no words, so that everyone else comes and goes as before.
pub fn without_lines(beats: [Beat], role_count: Size, cut: [Role]) -> List<Beat> {
  // The words that only cut roles would speak are gone, and nothing else changes.
  claim result.size == beats.size and every at, beat in beats {
    if has_cut_label(beat, cut) or is_cut_chorus(beats, role_count, cut, at) {
      result[at] == Beat { ..beat, words: 0 }
    } else {
      result[at] == beat
    }
  }

  has_cut = any_on_stage(beats, cut)
  has_kept = any_on_stage(beats, kept_roles(role_count, cut))
  List.filled_by(beats.size, at => {
    is_cut = match beats[at].event {
      :speech([]) => has_cut[at] and not has_kept[at]
      :voice([]) => false
      :speech(speakers) | :voice(speakers) => speakers.all(role => cut.has(role))
      else => false
    }

    if is_cut { Beat { ..beats[at], words: 0 } } else { beats[at] }
  })
}

spec fn has_same_events(one: [Beat], other: [Beat]) -> Bool {
  one.size == other.size and every at in 0..one.size { one[at].event == other[at].event }
}

proof fn same_past(one: [Beat], other: [Beat], role: Role, count: Int) {
  require has_same_events(one, other)
  claim rules.is_nearby(one, role, count) == rules.is_nearby(other, role, count)
  claim rules.is_on(one, role, count) == rules.is_on(other, role, count)

  if count > 0 { same_past(one, other, role, count - 1) }
}

proof fn same_presence(one: [Beat], other: [Beat], role: Role, at: Int) {
  require has_same_events(one, other)
  claim rules.lacks_entrance(one, role, at) == rules.lacks_entrance(other, role, at)
  claim rules.is_needed(one, role, at) == rules.is_needed(other, role, at)
  decreases one.size - at

  same_past(one, other, role, at)
  if at < one.size { same_presence(one, other, role, at + 1) }
}

// Taking out lines takes nobody off stage and brings nobody on, so two roles that meet in the whole
// script still do.
pub proof fn a_cut_moves_nobody(
  beats: [Beat],
  role_count: Size,
  cut: [Role],
  role: Role,
  at: Size,
) {
  claim rules.is_needed(without_lines(beats, role_count, cut), role, at)
    == rules.is_needed(beats, role, at)

  same_presence(without_lines(beats, role_count, cut), beats, role, at)
}
