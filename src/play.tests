import ./helpers { events_in, present_after }
import ./warnings { Problem }

test "each line of dialogue is a beat" {
  play = Play("\u{feff}ACT I\n[Enter Ann]\nANN: One two\nthree. [Exit].")
  expect play.roles == ["ANN"] and play.headings.get(0) == "ACT I" and play.remarks.is_empty()
  expect play.beats[2..4] == [
    Beat { line: 3, event: :speech([0]), words: 2, label_line: 3 },
    Beat { line: 4, event: :speech([0]), words: 1, label_line: 3 },
  ]
  expect play.beats.last()?.event == :exit([0])
}

test "a label with no words still counts" {
  expect events_in("ANN: ...\nBOB: [nods]\n[Exeunt]")
    == [:speech([0]), :speech([1]), :exit_all_but([])]
}

test "a name in dialogue moves nobody" {
  line = each(
    "Enter BOB.",
    "Exit Bob",
    "BOB exits",
    "BOB.",
    "BOB",
    "Bob: no",
    "(Enter Bob)",
    "Exeunt",
    "Act one part",
  )
  joiner = each(" ", "\n")
  expect events_in("BOB: Hi\nANN: Well,{joiner}{line} \n")[1..].all(event => event == :speech([1]))
}

test "doubtful text is remarked on" {
  text = """
    A title
    ACT I
    A wood.
    ANN: Hi
    BOB: Hi
    Ann: Hi
    J. DOE: Hi
    Exit Ann
    (Bob exits)
    [She enters]
    """
  expect Play(text).remarks == [
    (3, :no_speaker),
    (6, :like_a_label),
    (7, :like_a_label),
    (8, :like_a_direction),
    (9, :like_a_direction),
    (10, :unnamed_entrance),
  ]
}

test "silent roles are found wherever they enter" {
  expect Play("[Enter Ann, reading, and Bob]").roles == ["ANN", "BOB"]
  expect events_in("[Enter Ann dragging Bob]\n[Enter Bob]")
    == [:entrance([0]), :possible_entrance([1]), :entrance([1])]
}

test "only a name before an equals sign makes a definition" {
  expect Play("ANN: Hi\n[Ann = Enter]").roles == ["ENTER"]
  expect events_in("[Enter Ann, who writes x = 2]") == [:entrance([0])]
}

// Each prop is a plain word in lower case, so only BOB and CY are people.
test "what someone comes on with is never a role, and the people with them are" {
  things = each(
    "a tray",
    "two cups",
    "some wine, a tray and a candle",
    "a silver tray and a candle",
    "his hat, a stick, and another bag",
  )
  direction = each(
    "Enter Bob with {things}",
    "Enter, with {things}, Bob",
    "Bob enters with {things}",
    "Bob rushes in, with {things}",
    "Bob enters slowly with {things}",
    "Bob enters, followed by Cy with {things}",
    "Bob enters with Cy and {things}",
    "Bob enters with {things} and Cy",
    "He returns with {things}",
    "Bob with {things} enters",
    "Bob, with {things}, enters",
    "Bob enters with {things} and Cy enters",
    "Bob enters with {things}, then Cy enters",
    "Bob enters carrying {things} and Cy enters",
    "Enter Bob with {things} brought in",
    "Bob goes out and comes back with {things}",
  )
  play = Play("[{direction}]\nBOB: Hi\nCY: Hi")
  expect play.roles == ["BOB", "CY"]

  is_cy_on = play.beats.any(
    beat => beat.event is :entrance(roles) | :possible_entrance(roles) and roles.has(1)
  )
  expect is_cy_on == direction.contains("Cy")
}

test "a known role or a capital is still found after with" {
  entrance = each("Enter Bob", "Bob enters")
  expect events_in("[{entrance} with a servant]\nBOB: Hi\nSERVANT: Hi")[0] == :entrance([0, 1])
  expect Play("[{entrance} with a tray and a Servant]").roles == ["BOB", "SERVANT"]
  expect events_in("[Bob enters with a tray and Cy]\nBOB: Hi\nCY: Hi")[0] == :entrance([0, 1])
}

test "a plain noun that isn't carried is still a person" {
  direction = each(
    "Bob enters, followed by a servant with a tray",
    "Enter Bob. Enter a servant with a tray.",
    "Bob enters with a tray and a servant enters",
    "Bob enters with a tray as a servant enters",
    "Enter Bob. Bob plays with a doll, and a servant enters.",
  )
  expect Play("[{direction}]").roles == ["BOB", "SERVANT"]
}

test "leaving with a prop is a clear exit" {
  expect events_in("[Bob enters with a tray]\n[Bob exits with a tray]")
    == [:entrance([0]), :business([0]), :exit([0])]
}

test "a capital near a verb of coming isn't always a new role" {
  direction = each(
    "The Door opens and someone enters",
    "THE MAID OPENS THE DOOR AND ENTERS",
    "Smoke appears under the door",
    "A smile appears on her face",
  )
  expect Play("ANN: Hi\n[{direction}]").roles == ["ANN"]
}

test "a possessive is found, however many words the name has" {
  name = each("Ann", "First Guard", "the First Guard", "Mrs. Brown", "Duke of York")
  speech = "\n{name.upper_ascii()}: Hi"
  expect events_in("[{name}'s voice is heard]{speech}") == [:voice([0]), :speech([0])]
  expect events_in("[Lights up on {name}'s body]{speech}")
    == [:possible_entrance([0]), :speech([0])]
  expect events_in("[Lights up on {name}'s hat]{speech}") == [:mention([0]), :speech([0])]
}

test "a possessive may be that of any guard, or may be part of a name" {
  expect events_in("[A Guard's voice is heard]\n1 GUARD: Hi\n2 GUARD: Hi")[0] == :voice([0, 1])
  expect events_in("[Lights up on Ann's Father]\nANN'S FATHER: Hi")[0] == :possible_entrance([0])
}

test "a possessive in a new name still counts its owner as present" {
  expect present_after("Enter Cy's Double").has("CY")
}

test "an article in front of a name doesn't make it a shorter one" {
  form =
    each("Enter ~", "Exit ~", "~ sits", "Lights up on ~", "Exeunt all but ~", "~'s voice is heard")
  labels = each("DUKE: Hi", "DUKE: Hi\nDUKE OF YORK: Hi")
  expect Play("[{form.replace("~", "the Duke of York")}]\n{labels}")
    == Play("[{form.replace("~", "Duke of York")}]\n{labels}")
}

test "in capitals, the word after a known name isn't taken for part of it" {
  expect Play("[ENTER THE DUKE WEEPING]\nDUKE: Hi").roles == ["DUKE"]
}

const dialogue_words = """
  Ann BOB Cy Guards Servant Enter Exit Exeunt enters exits returns all but Manet offstage within
  voice ACT Scene 2 , . : ! = 's
  """

// Everything but the number of words.
fn without_words(play: Play) -> (List<Text>, List<(Size, Event)>) {
  (play.roles, play.beats.map(beat => (beat.line, beat.event)))
}

test "nothing that's said in a speech moves anyone" (picks: List<u8>) {
  choices = dialogue_words.words().list()
  said = picks.map(pick => choices[Int(pick) % choices.size]).join(" ")
  script = """
    [Enter Ann and Bob]
    ANN: Well, ~
    and ~
    1 GUARD (off): Well, ~ [Exit Bob] and ~
    ANN: Well, ~ [Exit]
    CY: Well, ~
    """
  expect without_words(Play(script.replace("~", said)))
    == without_words(Play(script.replace("~", "")))
}

test "a speech that runs on into a name has no new speaker" {
  script = each(
    "ANN: I saw Cy\nand BOB: he ran.",
    "Ann: I saw Cy\nAnd Bob: he ran.",
    "ANN. I spoke\nof BOB. He ran.",
  )
  expect events_in(script) == [:speech([0]), :speech([0])]
}

expect Play("BOB: Hi\nANN: I saw Cy\nand BOB: he ran.").remarks == [(3, :like_a_label)]

test "what a role is called doesn't change a plain direction" {
  name = each("B", "C", "L", "R", "Center", "Will")
  form = each("Exit ~", "~ exits", "Exeunt ~ and Ann", "~ and Ann go out", "~ enters", "~ sits")
  script = "~: Hi\nANN: Hi\n[{form}]"
  expect events_in(script.replace("~", name.upper_ascii())) == events_in(script.replace("~", "BOB"))
}

test "a name that may stand for a role counts it as present, until it clearly leaves" {
  (known, name) = each(
    ("MR. BROWN: Hi", "Brown"),
    ("BROWN: Hi", "Mr Brown"),
    ("INSPECTOR GOOLE: Hi", "the Inspector"),
    ("DUKE OF YORK: Hi", "York"),
    ("YORK: Hi", "the Duke of York"),
    ("OLD SERVANT: Hi", "a servant"),
    ("BOB: Hi [Sir Robert Grey = Bob]", "Sir Robert"),
    ("BOB: Hi [GUARDS = Bob, Cy]", "a Guard"),
  )
  entrance = each("Enter ~", "Enter Ann and ~", "~ enters").replace("~", name)
  later = each("Exit Ann", "Exeunt all but ~", "Exeunt. Manet ~").replace("~", name)
  play = Play("{known}\nSCENE 2\n[{entrance}]\n[{later}]\nALL: Hi")
  expect stage.follow(play.beats, 0).last() == :presumed
}

test "how a longer name is spelled doesn't change who is meant" {
  (plain, other) = each(
    ("James's servant", "James' servant"),
    ("James's servant", "James’ servant"),
    ("James's Ghost", "James' Ghost"),
    ("the Duke of York", "THE DUKE OF YORK"),
  )
  form = each("Enter ~", "Exit ~", "~ sits", "Lights up on ~", "Exeunt all but ~", "~ calls within")
  labels = "JAMES: Hi\nDUKE: Hi"
  expect events_in("{labels}\n[{form.replace("~", other)}]")
    == events_in("{labels}\n[{form.replace("~", plain)}]")
}

test "how a voice's label is spelled doesn't change who is heard" {
  label =
    each("JAMES'S VOICE", "JAMES' VOICE", "JAMES’ VOICE", "VOICE OF JAMES", "THE VOICE OF JAMES")
  expect events_in("JAMES: Hi\n{label}: Hi") == [:speech([0]), :voice([0])]
}

test "a namesake who is spared by an exit is only presumed to stay" {
  going = each("Exeunt all but Young Siward", "Exeunt. Manet Young Siward")
  play = Play("[Enter Young Siward]\nSIWARD: Hi\n[{going}]\nALL: Hi")
  expect stage.follow(play.beats, 0).last() == :presumed
}

// Whether Bob is found to be on stage in this text, or else there's a remark on it.
fn is_noticed(text: Str) -> Bool {
  play = Play("BOB: Hi\nSCENE 2\nANN: Hi\n{text}\nANN: Hi")
  stage.follow(play.beats, 0).last() != :absent or not play.remarks.is_empty()
}

test "wherever a label stands or is wrapped, it's read or else noticed" {
  lead = each("", "(Pause) ", "[Thunder] ", "Well. [Thunder] ", "Well. ", "ANN: Well. ")
  label = each("BOB:", "BOB (aside):", "BOB [aside,\nquietly]:", "BOB (aside,\nquietly):")
  expect is_noticed("{lead}{label} Hello")
}

test "however an entrance is marked or wrapped, it's read or else noticed" {
  form = each("[~]", "(~)", "~.", "_~._", "*~*", "(Pause.\n~)")
    .replace("~", each("Enter Bob", "ENTER BOB", "Bob enters"))
  expect is_noticed(form)
  expect is_noticed(each("(Bob comes in)", "(Bob returns at once)", "ANN (entering with Bob): Hi"))
}

test "wrapping a sentence before any of its words moves nobody" {
  sentence = each(
    "I told the KING: he laughed",
    "Ask the Duke of York: he knows",
    "We rehearse Act Two, Scene Three, and go home",
    "In Act 1 Scene 2 you die",
    "I said Exit Bob and he went",
  )
    .words()
    .list()
  at = each(1..sentence.size)

  // Nothing can tell a line that starts with a name and a colon from a label.
  if sentence[at] == "KING:" { return }
  text = "BOB: Hi\nANN: {sentence[..at].join(" ")}\n{sentence[at..].join(" ")}"
  expect events_in(text) == [:speech([0]), :speech([1]), :speech([1])]
}

expect Play("ANN: I told\nthe KING: he ran.").remarks == [(2, :like_a_label)]

test "an adjective in front of a silent role never makes anyone absent" {
  form =
    each("Enter ~", "Enter Cy and ~", "Cy enters with ~", "Enter Cy, followed by ~", "~ enters")
  who = each("a ~Servant", "the ~Nurse", "two ~Soldiers", "her ~Maid", "a ~Lady Doctor")
  short = present_after(form.replace("~", who.replace("~", "")))
  expect present_after(form.replace("~", who.replace("~", "tall "))).has_all(short)
}

const title_words = """
  . . . , Enter Enter enters Exit Exeunt leaves returns Return remains sleeps calls offstage all but
  and with as to the a two he others Ann Cy Cy's Lovers Lord Lords Brown Queen Servant house
  """

type Title = List<u8> where it.size <= 60

// ANN, CY, MR BROWN and two lords are known by the time of the heading.
fn opened_by(heading: Str) -> Play {
  Play("ANN: a\nCY: a\nMR BROWN: a\n1 LORD: a\n2 LORD: a\n[LOVERS = Ann, Cy]\n{heading}\nALL: a")
}

// Whether the role is needed during the heading's line, where it is after it, and its warnings.
fn effect_on(play: Play, role: Role) -> (Bool, stage.Presence?, List<Problem>) {
  presence = stage.follow(play.beats, role)
  start = play.beats.find_where(beat => beat.event is :new_scene) else panic("it has a heading")
  problems = warnings.for_role(play.beats, role).map(warning => warning.problem)
  (presence[start..].any(each => each != :absent), presence.last(), problems)
}

test "a heading does to a known role what it would in brackets, and nothing else" (picks: Title) {
  choices = title_words.words().list()
  heading = "SCENE 2. {picks.map(pick => choices[Int(pick) % choices.size]).join(" ")}"
  (untitled, bare, bracketed) = (opened_by("SCENE 2"), opened_by(heading), opened_by("[{heading}]"))
  expect bare.roles == untitled.roles and bare.remarks.is_empty()
  for role in 0..bare.roles.size {
    (is_needed, after, problems) = effect_on(bracketed, role)
    expect effect_on(bare, role)
      == (is_needed, after, problems.filter(problem => problem != :named_while_off))
  }
}

test "a heading that counts nobody is as if it had no title" {
  title =
    each("Cy's house", "The Return", "The Queen enters", "The Queen leaves", "A letter to Ann")
  expect opened_by("SCENE 2. {title}").beats == opened_by("SCENE 2").beats
}

test "a new name in a heading is known before its entrance, as it is in brackets" {
  heading = "SCENE 2. Exit Ann Lovers Enter Ann Lovers"
  expect effect_on(opened_by(heading), 0) == effect_on(opened_by("[{heading}]"), 0)
}

test "an equals sign after a verb of entering or exiting changes nothing, in any case" {
  verb = each(
    "Enter Enters Entered Entering Re-enter Re-enters Re-entering Reenter Reenters Reentered".words()
        .list()
      + "Exit Exits Exited Exiting Exeunt".words().list()
  )
  form = each("~ = Cy", "~ Bob = Cy", "Bob ~ and Writes E = MC2", "Bob, _~_, X = Y = Z")
  direction = form.replace("~", verb)
  script = "ANN: Hi\n[{each(direction, direction.upper_ascii())}]\nBOB: Hi"
  expect Play(script) == Play(script.replace("=", ""))
}

test "a name that only looks like such a verb can be defined" {
  name = each("ENTERTAINERS", "CENTER", "CARPENTERS", "BREXIT", "THE RETURNED")
  expect events_in("[{name} = Ann, Bob]\n{name}: Hi") == [:speech([0, 1])]
}

// The next two tests have their words from the limits in README.md.
test "a direction with no known name or verb moves nobody, until it's reworded" {
  script = "MR BROWN: Hi\nSCENE 2\n[~]"
  play = Play(script.replace("~", each("He steps in", "He is back", "Brown sits")))
  expect play.beats.last()?.event == :new_scene and play.remarks.is_empty()

  reworded = each("Mr Brown sits", "Brown = Mr Brown] [Brown sits")
  expect events_in(script.replace("~", reworded)).last() == :business([0])
}

test "the cast has no uncounted extra and no adverb, once a direction is reworded" {
  (direction, count) = each(
    ("Enter three Guards", 2),
    ("Enter First Guard, Second Guard and Third Guard", 4),
    ("Enter Bob Sheepishly", 3),
    ("Enter Bob sheepishly", 2),
  )
  expect Play("[{direction}]\nFIRST GUARD: Hi\nBOB: Hi").roles.size == count
}
