import ./helpers { events_in }
import ./warnings { Problem }

test "each line of dialogue is a beat" {
  play = Play("\u{feff}ACT I\n[Enter Ann]\nANN: One two\nthree. [Exit].")
  expect play.roles == ["ANN"] and play.headings.get(0) == "ACT I" and play.remarks.is_empty()
  expect play.beats[2..4] == [
    Beat { line: 3, event: :speech([0]), words: 2, label_line: 3 },
    Beat { line: 4, event: :speech([0]), words: 1, label_line: 3 },
  ]
  expect play.beats.last()?.event == :exit([0])
}

test "a label with no words still counts" {
  expect events_in("ANN: ...\nBOB: [nods]\n[Exeunt]")
    == [:speech([0]), :speech([1]), :exit_all_but([])]
}

test "a name in dialogue moves nobody" {
  line = each(
    "Enter BOB.",
    "Exit Bob",
    "BOB exits",
    "BOB.",
    "BOB",
    "Bob: no",
    "(Enter Bob)",
    "Exeunt",
    "Act one part",
  )
  joiner = each(" ", "\n")
  expect events_in("BOB: Hi\nANN: Well,{joiner}{line} \n")[1..].all(event => event == :speech([1]))
}

test "doubtful text is remarked on" {
  text = """
    A title
    ACT I
    A wood.
    ANN: Hi
    BOB: Hi
    Ann: Hi
    J. DOE: Hi
    Exit Ann
    (Bob exits)
    [She enters]
    """
  expect Play(text).remarks == [
    (3, :no_speaker),
    (6, :like_a_label),
    (7, :like_a_label),
    (8, :like_a_direction),
    (9, :like_a_direction),
    (10, :unnamed_entrance),
  ]
}

const dialogue_words = """
  Ann BOB Cy Guards Servant Enter Exit Exeunt enters exits returns all but Manet offstage within
  voice ACT Scene 2 , . : ! = 's
  """

// Everything but the number of words.
fn without_words(play: Play) -> (List<Text>, List<(Size, Event)>) {
  (play.roles, play.beats.map(beat => (beat.line, beat.event)))
}

test "nothing that's said in a speech moves anyone" (picks: List<u8>) {
  choices = dialogue_words.words().list()
  said = picks.map(pick => choices[Int(pick) % choices.size]).join(" ")
  script = """
    [Enter Ann and Bob]
    ANN: Well, ~
    and ~
    1 GUARD (off): Well, ~ [Exit Bob] and ~
    ANN: Well, ~ [Exit]
    CY: Well, ~
    """
  expect without_words(Play(script.replace("~", said)))
    == without_words(Play(script.replace("~", "")))
}

test "a speech that runs on into a name has no new speaker" {
  script = each(
    "ANN: I saw Cy\nand BOB: he ran.",
    "Ann: I saw Cy\nAnd Bob: he ran.",
    "ANN. I spoke\nof BOB. He ran.",
  )
  expect events_in(script) == [:speech([0]), :speech([0])]
}

expect Play("BOB: Hi\nANN: I saw Cy\nand BOB: he ran.").remarks == [(3, :like_a_label)]

// Whether Bob is found to be on stage in this text, or else there's a remark on it.
fn is_noticed(text: Str) -> Bool {
  play = Play("BOB: Hi\nSCENE 2\nANN: Hi\n{text}\nANN: Hi")
  stage.follow(play.beats, 0).last() != :absent or not play.remarks.is_empty()
}

test "wherever a label stands or is wrapped, it's read or else noticed" {
  lead = each("", "(Pause) ", "[Thunder] ", "Well. [Thunder] ", "Well. ", "ANN: Well. ")
  label = each("BOB:", "BOB (aside):", "BOB [aside,\nquietly]:", "BOB (aside,\nquietly):")
  expect is_noticed("{lead}{label} Hello")
}

test "however an entrance is marked or wrapped, it's read or else noticed" {
  form = each("[~]", "(~)", "~.", "_~._", "*~*", "(Pause.\n~)")
    .replace("~", each("Enter Bob", "ENTER BOB", "Bob enters"))
  expect is_noticed(form)
  expect is_noticed(each("(Bob comes in)", "(Bob returns at once)", "ANN (entering with Bob): Hi"))
}

test "wrapping a sentence before any of its words moves nobody" {
  sentence = each(
    "I told the KING: he laughed",
    "Ask the Duke of York: he knows",
    "We rehearse Act Two, Scene Three, and go home",
    "In Act 1 Scene 2 you die",
    "I said Exit Bob and he went",
  )
    .words()
    .list()
  at = each(1..sentence.size)

  // Nothing can tell a line that starts with a name and a colon from a label.
  if sentence[at] == "KING:" { return }
  text = "BOB: Hi\nANN: {sentence[..at].join(" ")}\n{sentence[at..].join(" ")}"
  expect events_in(text) == [:speech([0]), :speech([1]), :speech([1])]
}

expect Play("ANN: I told\nthe KING: he ran.").remarks == [(2, :like_a_label)]

const title_words = """
  . . . , Enter Enter enters Exit Exeunt leaves returns Return remains sleeps calls offstage all but
  and with as to the a two he others Ann Cy Cy's Lovers Lord Lords Brown Queen Servant house
  """

type Title = List<u8> where it.size <= 60

// ANN, CY, MR BROWN and two lords are known by the time of the heading.
fn opened_by(heading: Str) -> Play {
  Play("ANN: a\nCY: a\nMR BROWN: a\n1 LORD: a\n2 LORD: a\n[LOVERS = Ann, Cy]\n{heading}\nALL: a")
}

// Whether the role is needed during the heading's line, where it is after it, and its warnings.
fn effect_on(play: Play, role: Role) -> (Bool, stage.Presence?, List<Problem>) {
  presence = stage.follow(play.beats, role)
  start = play.beats.find_where(beat => beat.event is :new_scene) else panic("it has a heading")
  problems = warnings.for_role(play.beats, role).map(warning => warning.problem)
  (presence[start..].any(each => each != :absent), presence.last(), problems)
}

test "a heading does to a known role what it would in brackets, and nothing else" (picks: Title) {
  choices = title_words.words().list()
  heading = "SCENE 2. {picks.map(pick => choices[Int(pick) % choices.size]).join(" ")}"
  (untitled, bare, bracketed) = (opened_by("SCENE 2"), opened_by(heading), opened_by("[{heading}]"))
  expect bare.roles == untitled.roles and bare.remarks.is_empty()
  for role in 0..bare.roles.size {
    (is_needed, after, problems) = effect_on(bracketed, role)
    expect effect_on(bare, role)
      == (is_needed, after, problems.filter(problem => problem != :named_while_off))
  }
}

test "a heading that counts nobody is as if it had no title" {
  title =
    each("Cy's house", "The Return", "The Queen enters", "The Queen leaves", "A letter to Ann")
  expect opened_by("SCENE 2. {title}").beats == opened_by("SCENE 2").beats
}

test "a new name in a heading is known before its entrance, as it is in brackets" {
  heading = "SCENE 2. Exit Ann Lovers Enter Ann Lovers"
  expect effect_on(opened_by(heading), 0) == effect_on(opened_by("[{heading}]"), 0)
}
