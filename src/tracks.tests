fn cue(event: script.Event, words: Size = 0) -> Beat { Beat { line: 1, event, words } }

// Role 2 is on throughout. Role 1 is heard 7 words after role 0 leaves, and 3 before it's back.
fn play() -> List<Beat> {
  [
    cue(:entrance([0, 2])),
    cue(:speech([0]), 5),
    cue(:exit([0])),
    cue(:speech([2]), 7),
    cue(:voice([1]), 2),
    cue(:speech([2]), 3),
    cue(:entrance([0])),
    cue(:speech([0]), 1),
  ]
}

test "appearances are measured in spoken words, including those from offstage" {
  expect Track(play(), 0).appearances == [
    Appearance { first: 0, last: 2, start: 0, end: 5 },
    Appearance { first: 6, last: 7, start: 17, end: 18 },
  ]
  expect Track(play(), 1).appearances == [Appearance { first: 4, last: 4, start: 12, end: 14 }]
}

test "the tightest change decides, and exactly the gap is enough" {
  (one, other) = each((0, 1), (1, 0))
  expect can_double(Track(play(), one), Track(play(), other), 3)
  expect not can_double(Track(play(), one), Track(play(), other), 4)
}

test "roles that meet can't be doubled, even if nothing is said" {
  crossing = [cue(:entrance([0])), cue(:entrance([1])), cue(:exit([0]))]
  expect not can_double(Track(crossing, 0), Track(crossing, 1), 0)

  in_turn = [cue(:entrance([0])), cue(:exit([0])), cue(:entrance([1]))]
  expect can_double(Track(in_turn, 0), Track(in_turn, 1), 0)
}

test "a voice can't be doubled by someone who is on stage" {
  expect not can_double(Track(play(), 1), Track(play(), 2), 0)
}

test "a role that never appears can be doubled with any other" {
  expect can_double(Track(play(), 2), Track(play(), 3), 1000)
}
