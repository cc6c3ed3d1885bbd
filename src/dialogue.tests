// Dialogue moves nobody, and is reported if it may have been meant as a label or a direction.
import server/scenarios { run_command }
import ./helpers { events_in }
import ./main { prints, with_tool }
import ./play { Play }
import ./script { Event }
import ./stage

test "a name in dialogue moves nobody" {
  line = each(
    "Enter BOB.",
    "Exit Bob",
    "BOB exits",
    "BOB.",
    "BOB",
    "Bob: no",
    "(Enter Bob)",
    "Exeunt",
    "Act one part",
  )
  joiner = each(" ", "\n")
  expect events_in("BOB: Hi\nANN: Well,{joiner}{line} \n")[1..].all(event => event == :speech([1]))
}

const dialogue_words = """
  Ann BOB Cy Guards Servant Enter Exit Exeunt enters exits returns all but Manet offstage within
  voice ACT Scene 2 , . : ! = 's
  """

// Everything but the number of words.
fn without_words(play: Play) -> (List<Text>, List<(Size, Event)>) {
  (play.roles, play.beats.map(beat => (beat.line, beat.event)))
}

test "nothing that's said in a speech moves anyone" (picks: List<u8>) {
  choices = dialogue_words.words().list()
  said = picks.map(pick => choices[Int(pick) % choices.size]).join(" ")
  script = """
    [Enter Ann and Bob]
    ANN: Well, ~
    and ~
    1 GUARD (off): Well, ~ [Exit Bob] and ~
    ANN: Well, ~ [Exit]
    CY: Well, ~
    """
  expect without_words(Play(script.replace("~", said)))
    == without_words(Play(script.replace("~", "")))
}

test "a speech that runs on into a name has no new speaker" {
  script = each(
    "ANN: I saw Cy\nand BOB: he ran.",
    "Ann: I saw Cy\nAnd Bob: he ran.",
    "ANN. I spoke\nof BOB. He ran.",
  )
  expect events_in(script) == [:speech([0]), :speech([0])]
}

expect Play("BOB: Hi\nANN: I saw Cy\nand BOB: he ran.").remarks == [(3, :like_a_label)]

test "wrapping a sentence before any of its words moves nobody" {
  sentence = each(
    "I told the KING: he laughed",
    "Ask the Duke of York: he knows",
    "We rehearse Act Two, Scene Three, and go home",
    "In Act 1 Scene 2 you die",
    "I said Exit Bob and he went",
  )
    .words()
    .list()
  at = each(1..sentence.size)

  // Nothing can tell a line that starts with a name and a colon from a label.
  if sentence[at] == "KING:" { return }
  text = "BOB: Hi\nANN: {sentence[..at].join(" ")}\n{sentence[at..].join(" ")}"
  expect events_in(text) == [:speech([0]), :speech([1]), :speech([1])]
}

expect Play("ANN: I told\nthe KING: he ran.").remarks == [(2, :like_a_label)]

test "a speech that runs on to another line moves nobody" with scenarios {
  more = each("the KING: he laughed.", "Act Two, Scene Three, and then we go home.")
  input = "[Enter Ann and Bob]\nANN: I read it to\n{more}\nBOB: Good."
  present = """
    Line  Speaker  On stage
       2  ANN      ANN, BOB
       3  ANN      ANN, BOB
       4  BOB      ANN, BOB
    """
  with_tool(() => {
    expect run_command("lines -", input: input) == prints(present)
  })
}

// Whether Bob is found to be on stage in this text, or else there's a remark on it.
fn is_noticed(text: Str) -> Bool {
  play = Play("BOB: Hi\nSCENE 2\nANN: Hi\n{text}\nANN: Hi")
  stage.follow(play.beats, 0).last() != :absent or not play.remarks.is_empty()
}

test "wherever a label stands or is wrapped, it's read or else noticed" {
  lead = each("", "(Pause) ", "[Thunder] ", "Well. [Thunder] ", "Well. ", "ANN: Well. ")
  label = each("BOB:", "BOB (aside):", "BOB [aside,\nquietly]:", "BOB (aside,\nquietly):")
  expect is_noticed("{lead}{label} Hello")
}

test "however an entrance is marked or wrapped, it's read or else noticed" {
  form = each("[~]", "(~)", "~.", "_~._", "*~*", "(Pause.\n~)")
    .replace("~", each("Enter Bob", "ENTER BOB", "Bob enters"))
  expect is_noticed(form)
  expect is_noticed(each("(Bob comes in)", "(Bob returns at once)", "ANN (entering with Bob): Hi"))
}

test "a speaker or an entrance that's read as dialogue is reported" with scenarios {
  text =
    each("(Pause) BOB: Hello.", "BOB [aside,\nquietly]: Hello.", "(Bob\ncomes in)", "_Enter Bob._")
  input = "[Enter Ann]\nANN: Who is there?\n{text}\n[Exeunt]\n[Enter Bob]\nBOB: Alone."
  with_tool(() => { expect run_command("check -", input: input).exit_code == 1 })
}
