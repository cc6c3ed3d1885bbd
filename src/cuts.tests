import ./play { Play }

// The words that are left in a script once its guards are cut.
fn words_left(text: Str) -> Int {
  parsed = Play("[WATCH = First Guard, Second Guard] [EVERYBODY HERE = Watch, Ann]\n{text}")
  cut = parsed.names.roles_called("Watch") else panic("it's defined")
  without_lines(parsed.beats, parsed.roles.size, cut).sum(beat => beat.words)
}

test "a cut role's words are gone, on stage or off, however many lines they take" {
  label = each("FIRST GUARD", "FIRST GUARD (off)", "FIRST GUARD and SECOND GUARD", "WATCH")
  expect words_left("ANN: a\n{label}: b c\nd [Ann sits] e\nANN: f") == 2
}

test "a speech stays if any of its speakers does" {
  label = each("ANN and FIRST GUARD", "WATCH and ANN (off)", "EVERYBODY HERE")
  expect words_left("{label}: a b") == 2
}

test "a speech by ALL goes when only cut roles are on stage" {
  expect words_left("[Enter the Watch]\nALL: a b") == 0
  expect words_left("[Enter Ann and First Guard]\nALL: a [Exit Ann] b c") == 1
  expect words_left("ALL: a b\nFIRST GUARD: c") == 0
}

test "a speech by ALL stays if someone else could speak it" {
  text = each(
    "[Enter Ann and the Watch]\nALL: a b",
    "[Enter Ann and the Watch] [She goes out]\nALL: a b",
    "[Enter the Watch]\nALL (off): a b",
    "ALL: a b",
  )
  expect words_left(text) == 2
}
