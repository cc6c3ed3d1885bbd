import ./helpers { events_in }

test "each line of dialogue is a beat" {
  play = Play("\u{feff}ACT I\n[Enter Ann]\nANN: One two\nthree. [Exit].")
  expect play.roles == ["ANN"] and play.headings.get(0) == "ACT I" and play.remarks.is_empty()
  expect play.beats[2..4] == [
    Beat { line: 3, event: :speech([0]), words: 2, label_line: 3 },
    Beat { line: 4, event: :speech([0]), words: 1, label_line: 3 },
  ]
  expect play.beats.last()?.event == :exit([0])
}

test "a label with no words still counts" {
  expect events_in("ANN: ...\nBOB: [nods]\n[Exeunt]")
    == [:speech([0]), :speech([1]), :exit_all_but([])]
}

test "doubtful text is remarked on" {
  text = """
    A title
    ACT I
    A wood.
    ANN: Hi
    BOB: Hi
    Ann: Hi
    J. DOE: Hi
    Exit Ann
    (Bob exits)
    [She enters]
    """
  expect Play(text).remarks == [
    (3, :no_speaker),
    (6, :like_a_label),
    (7, :like_a_label),
    (8, :like_a_direction),
    (9, :like_a_direction),
    (10, :unnamed_entrance),
  ]
}
