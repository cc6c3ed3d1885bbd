fn events_in(text: Str) -> List<Event> { Play(text).beats.map(beat => beat.event) }

test "each line of dialogue is a beat" {
  play = Play("\u{feff}ACT I\n[Enter Ann]\nANN: One two\nthree. [Exit].")
  expect play.roles == ["ANN"] and play.headings.get(0) == "ACT I" and play.remarks.is_empty()
  expect play.beats[2..4] == [
    Beat { line: 3, event: :speech([0]), words: 2 },
    Beat { line: 4, event: :speech([0]), words: 1 },
  ]
  expect play.beats.last()?.event == :exit([0])
}

test "voices from offstage" {
  speech = each(
    "ANN [within]: Hi",
    "ANN (O.S.): Hi",
    "ANN: (crossly, from off stage) Hi",
    "ANN:\n[_Within._] Hi",
    "ANN'S VOICE: Hi",
  )
  expect events_in("{speech}\nANN: Hi") == [:voice([0]), :speech([0])]
  expect events_in(each("ANN (taking off her hat): Hi", "ANN: [Knocking within] Hi"))
    == [:speech([0])]
}

test "a speaker may enter during a speech" {
  expect events_in("ANN (off): Coming! (entering) Here.")
    == [:voice([0]), :entrance([0]), :speech([0])]
  expect events_in(each("ANN [entering]: Hi", "ANN: [Enter Ann] Hi"))
    == [:entrance([0]), :speech([0])]
}

test "a label with no words still counts" {
  expect events_in("ANN: ...\nBOB: [nods]\n[Exeunt]")
    == [:speech([0]), :speech([1]), :exit_all_but([])]
}

test "a bare exit is unclear unless one person has just spoken on stage" {
  start =
    each("ANN and BOB: Hi", "ALL: Hi", "ANN (off): Hi", "ANN: Hi [Enter Bob]", "ANN: Hi\nACT II")
  expect events_in("{start}\n[Exit]").last() == :unclear_exit([])
}

test "a name in dialogue moves nobody" {
  line = each(
    "Enter BOB.",
    "Exit Bob",
    "BOB exits",
    "BOB.",
    "BOB",
    "Bob: no",
    "(Enter Bob)",
    "Exeunt",
    "Act one part",
  )
  joiner = each(" ", "\n")
  expect events_in("BOB: Hi\nANN: Well,{joiner}{line} \n")[1..].all(event => event == :speech([1]))
}

test "doubtful text is remarked on" {
  text = """
    A title
    ACT I
    A wood.
    ANN: Hi
    BOB: Hi
    Ann: Hi
    J. DOE: Hi
    Exit Ann
    (Bob exits)
    [She enters]
    """
  expect Play(text).remarks == [
    (3, :no_speaker),
    (6, :like_a_label),
    (7, :like_a_label),
    (8, :like_a_direction),
    (9, :like_a_direction),
    (10, :unnamed_entrance),
  ]
}

test "silent roles are found wherever they enter" {
  expect Play("[Enter Ann, reading, and Bob]").roles == ["ANN", "BOB"]
  expect events_in("[Enter Ann dragging Bob]\n[Enter Bob]")
    == [:entrance([0]), :possible_entrance([1]), :entrance([1])]
}

test "only a name before an equals sign makes a definition" {
  expect Play("ANN: Hi\n[Ann = Enter]").roles == ["ENTER"]
  expect events_in("[Enter Ann, who writes x = 2]") == [:entrance([0])]
}
