// A role's track is the list of its appearances. Comparing two tracks says whether the roles ever
// meet, and if they don't, how quickly an actor would have to change between them.
import ./rules { can_change, is_needed }
import ./script { Beat, Role, words_before }
import ./stage

// A run of beats, from `first` through `last`, in which a role is on stage or is heard. `start`
// and `end` are the words that have been spoken in the play when it begins and when it's over.
pub data Appearance { first: Size, last: Size, start: Size, end: Size }
  where first <= last and start <= end

spec fn is_in_order(appearances: [Appearance]) -> Bool {
  every later in 0..appearances.size {
    every earlier in 0..later {
      appearances[earlier].last < appearances[later].first
        and appearances[earlier].end <= appearances[later].start
    }
  }
}

pub type Track { pub readonly appearances: List<Appearance> }
  claim is_in_order(@appearances)

// Whether the role is needed all through this and not at the beat before, and its words are right.
spec fn Appearance.is_run_of(self, beats: [Beat], role: Role) -> Bool {
  @start == words_before(beats, @first)
    and @end == words_before(beats, @last + 1)
    and not is_needed(beats, role, @first - 1)
    and is_needed(beats, role, @first)
    and is_needed(beats, role, @last)
    and every at in @first..@last { is_needed(beats, role, at) }
}

// Whether this is a run that goes on for as long as the role is needed.
pub spec fn Appearance.belongs_to(self, beats: [Beat], role: Role) -> Bool {
  @is_run_of(beats, role) and not is_needed(beats, role, @last + 1)
}

spec fn is_covered(appearances: [Appearance], at: Int) -> Bool {
  any appearance in appearances { appearance.first <= at <= appearance.last }
}

// Whether the appearances are exactly the runs of beats at which the role is needed.
pub spec fn Track.follows(self, beats: [Beat], role: Role) -> Bool {
  (every appearance in @appearances { appearance.belongs_to(beats, role) })
    and every at in 0..beats.size {
      if is_needed(beats, role, at) { is_covered(@appearances, at) }
    }
}

pub fn Track.new(beats: [Beat], role: Role) -> Track {
  claim result.follows(beats, role)

  presence = stage.follow(beats, role)
  var appearances = List<Appearance>(), spoken: Size = 0
  for now, beat in beats {
    invariant spoken == words_before(beats, now) and is_in_order(appearances)
    invariant every appearance in appearances { appearance.last < now and appearance.end <= spoken }
    invariant every appearance in appearances { appearance.is_run_of(beats, role) }

    // Only an appearance that reaches the latest beat can still go on.
    invariant every appearance in appearances {
      appearance.last + 1 == now or not is_needed(beats, role, appearance.last + 1)
    }

    invariant every at in 0..now {
      if presence[at] != :absent { is_covered(appearances, at) }
    }

    start = spoken
    spoken += beat.words
    if presence[now] == :absent { continue }
    if appearances.last() is some(latest) and latest.last + 1 == now {
      appearances[appearances.size - 1] = Appearance { ..latest, last: now, end: spoken }
    } else {
      appearances.push(Appearance { first: now, last: now, start, end: spoken })
    }
  }

  Track { appearances }
}

pub fn of_every_role(beats: [Beat], role_count: Size) -> List<Track> {
  claim result.size == role_count
  claim every role, track in result { track.follows(beats, role) }

  List.filled_by(role_count, role => Track(beats, role))
}

// Whether this is over at least `gap` words before `next` begins.
pub spec fn Appearance.precedes(self, next: Appearance, gap: Int) -> Bool {
  @last < next.first and next.start - @end >= gap
}

// What `words_between` gives for appearances that overlap. It's less than any gap.
pub const overlap = -1

pub fn words_between(one: Appearance, other: Appearance) -> Int {
  claim every gap: Size {
    (result >= gap) == (one.precedes(other, gap) or other.precedes(one, gap))
  }

  if one.last < other.first { return other.start - one.end }
  if other.last < one.first { return one.start - other.end }
  overlap
}

// Returns an appearance from each track: the first two that overlap, or else the two that have the
// fewest words between them.
pub fn closest(one: Track, other: Track) -> (Appearance, Appearance)? {
  claim (result is none) == (one.appearances.is_empty() or other.appearances.is_empty())
  claim if result is some((a, b)) { one.appearances.has(a) and other.appearances.has(b) }
  claim if result is some((a, b)) and words_between(a, b) >= 0 {
    every x in one.appearances {
      every y in other.appearances { words_between(a, b) <= words_between(x, y) }
    }
  }

  var best = (try one.appearances.first(), try other.appearances.first())
  var i = 0, j = 0
  while i < one.appearances.size and j < other.appearances.size {
    invariant every m, x in one.appearances {
      every n, y in other.appearances {
        if m < i or n < j { words_between(best.0, best.1) <= words_between(x, y) }
      }
    }

    a = one.appearances[i]
    b = other.appearances[j]
    if words_between(a, b) < 0 { return (a, b) }
    if words_between(a, b) < words_between(best.0, best.1) { best = (a, b) }
    if a.last < b.first { i += 1 } else { j += 1 }
  }

  best
}

// The longest gap at which the two roles can be doubled.
pub fn leeway(one: Track, other: Track) -> Int {
  (a, b) = closest(one, other) else return Int.max_value()
  words_between(a, b)
}

pub fn can_double(one: Track, other: Track, gap: Size) -> Bool {
  claim result == are_apart(one, other, gap)

  leeway(one, other) >= gap
}

pub spec fn are_apart(one: Track, other: Track, gap: Int) -> Bool {
  every a in one.appearances {
    every b in other.appearances { a.precedes(b, gap) or b.precedes(a, gap) }
  }
}

// Tracks allow a doubling when the script does, and only then.
pub proof fn tracks_decide(beats: [Beat], a: Role, one: Track, b: Role, other: Track, gap: Size) {
  about one.follows(beats, a), other.follows(beats, b), are_apart(one, other, gap)

  require one.follows(beats, a), other.follows(beats, b)

  claim are_apart(one, other, gap)
    == (can_change(beats, a, b, gap) and can_change(beats, b, a, gap))
}
