fn events_in(text: Str) -> List<Event> { Play(text).beats.map(beat => beat.event) }

test "each line of dialogue is a beat" {
  play = Play("\u{feff}ACT I\n[Enter Ann]\nANN: One two\nthree. [Exit].")
  expect play.roles == ["ANN"] and play.headings.get(0) == "ACT I" and play.remarks.is_empty()
  expect play.beats[2..4] == [
    Beat { line: 3, event: :speech([0]), words: 2 },
    Beat { line: 4, event: :speech([0]), words: 1 },
  ]
  expect play.beats.last()?.event == :exit([0])
}

test "voices from offstage" {
  speech = each(
    "ANN [within]: Hi",
    "ANN (O.S.): Hi",
    "ANN: (crossly, from off stage) Hi",
    "ANN:\n[_Within._] Hi",
    "ANN'S VOICE: Hi",
  )
  expect events_in("{speech}\nANN: Hi") == [:voice([0]), :speech([0])]
  expect events_in(each("ANN (taking off her hat): Hi", "ANN: [Knocking within] Hi"))
    == [:speech([0])]
}

test "a speaker may enter during a speech" {
  expect events_in("ANN (off): Coming! (entering) Here.")
    == [:voice([0]), :entrance([0]), :speech([0])]
  expect events_in(each("ANN [entering]: Hi", "ANN: [Enter Ann] Hi"))
    == [:entrance([0]), :speech([0])]
}

test "a label with no words still counts" {
  expect events_in("ANN: ...\nBOB: [nods]\n[Exeunt]")
    == [:speech([0]), :speech([1]), :exit_all_but([])]
}

test "a bare exit is unclear unless one person has just spoken on stage" {
  start =
    each("ANN and BOB: Hi", "ALL: Hi", "ANN (off): Hi", "ANN: Hi [Enter Bob]", "ANN: Hi\nACT II")
  expect events_in("{start}\n[Exit]").last() == :unclear_exit([])
}

test "a name in dialogue moves nobody" {
  line = each(
    "Enter BOB.",
    "Exit Bob",
    "BOB exits",
    "BOB.",
    "BOB",
    "Bob: no",
    "(Enter Bob)",
    "Exeunt",
    "Act one part",
  )
  joiner = each(" ", "\n")
  expect events_in("BOB: Hi\nANN: Well,{joiner}{line} \n")[1..].all(event => event == :speech([1]))
}

test "doubtful text is remarked on" {
  text = """
    A title
    ACT I
    A wood.
    ANN: Hi
    BOB: Hi
    Ann: Hi
    J. DOE: Hi
    Exit Ann
    (Bob exits)
    [She enters]
    """
  expect Play(text).remarks == [
    (3, :no_speaker),
    (6, :like_a_label),
    (7, :like_a_label),
    (8, :like_a_direction),
    (9, :like_a_direction),
    (10, :unnamed_entrance),
  ]
}

test "silent roles are found wherever they enter" {
  expect Play("[Enter Ann, reading, and Bob]").roles == ["ANN", "BOB"]
  expect events_in("[Enter Ann dragging Bob]\n[Enter Bob]")
    == [:entrance([0]), :possible_entrance([1]), :entrance([1])]
}

test "only a name before an equals sign makes a definition" {
  expect Play("ANN: Hi\n[Ann = Enter]").roles == ["ENTER"]
  expect events_in("[Enter Ann, who writes x = 2]") == [:entrance([0])]
}

// Each prop is a plain word in lower case, so only BOB and CY are people.
test "what someone comes on with is never a role, and the people with them are" {
  things = each(
    "a tray",
    "two cups",
    "some wine, a tray and a candle",
    "a silver tray and a candle",
    "his hat, a stick, and another bag",
  )
  direction = each(
    "Enter Bob with {things}",
    "Enter, with {things}, Bob",
    "Bob enters with {things}",
    "Bob rushes in, with {things}",
    "Bob enters slowly with {things}",
    "Bob enters, followed by Cy with {things}",
    "Bob enters with Cy and {things}",
    "Bob enters with {things} and Cy",
    "He returns with {things}",
    "Bob with {things} enters",
    "Bob, with {things}, enters",
    "Bob enters with {things} and Cy enters",
    "Bob enters with {things}, then Cy enters",
    "Bob enters carrying {things} and Cy enters",
    "Enter Bob with {things} brought in",
    "Bob goes out and comes back with {things}",
  )
  play = Play("[{direction}]\nBOB: Hi\nCY: Hi")
  expect play.roles == ["BOB", "CY"]

  is_cy_on = play.beats.any(
    beat => beat.event is :entrance(roles) | :possible_entrance(roles) and roles.has(1)
  )
  expect is_cy_on == direction.contains("Cy")
}

test "a known role or a capital is still found after with" {
  entrance = each("Enter Bob", "Bob enters")
  expect events_in("[{entrance} with a servant]\nBOB: Hi\nSERVANT: Hi")[0] == :entrance([0, 1])
  expect Play("[{entrance} with a tray and a Servant]").roles == ["BOB", "SERVANT"]
  expect events_in("[Bob enters with a tray and Cy]\nBOB: Hi\nCY: Hi")[0] == :entrance([0, 1])
}

test "a plain noun that isn't carried is still a person" {
  direction = each(
    "Bob enters, followed by a servant with a tray",
    "Enter Bob. Enter a servant with a tray.",
    "Bob enters with a tray and a servant enters",
    "Bob enters with a tray as a servant enters",
    "Enter Bob. Bob plays with a doll, and a servant enters.",
  )
  expect Play("[{direction}]").roles == ["BOB", "SERVANT"]
}

test "leaving with a prop is a clear exit" {
  expect events_in("[Bob enters with a tray]\n[Bob exits with a tray]")
    == [:entrance([0]), :business([0]), :exit([0])]
}
