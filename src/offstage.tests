// "Offstage" and "unseen": whom they're about, wherever they stand.
import server/scenarios { run_command }
import ./directions { ann, bob, events_of }
import ./helpers { events_in }
import ./main { may_double, prints, with_tool }
import ./play { Play }
import ./stage { Place }

fn from_offstage() -> Text { each(" from offstage", " from off stage", " from Off-Stage") }

test "with no word for a sound, from offstage changes nothing" {
  form = each(
    "Bob runs on~",
    "Bob staggers in~, soaked",
    "Bob carries Cy in~",
    "Bob emerges~",
    "Bob throws a shoe~",
    "Bob comes in~ carrying a lamp",
    "He runs on~",
    "Enter~ Bob and a Servant",
    "Bob enters~ with Cy",
    "Bob goes out and returns~",
    "A cry is heard. Bob runs on~",
  )
  expect events_of(form.replace("~", from_offstage())) == events_of(form.replace("~", ""))
}

test "a sound from offstage is a voice" {
  form = each(
    "Bob calls~",
    "Bob shouts angrily~",
    "Bob sings~",
    "Bob is heard~",
    "Bob is heard coming in~",
    "Bob's voice~",
    "Bob's voice drifts in~",
    "Bob's voice comes in faintly~",
    "Bob calls in~",
    "Bob goes on singing~",
    "Bob~ calls",
    "~ comes the voice of Bob",
  )
  expect events_of(form.replace("~", from_offstage())) == [:voice([bob])]
}

// This has its words from README.md, and not from the code.
test "every listed word for a sound makes a voice" {
  verbs = """
    call shout sing scream yell speak say talk answer whisper laugh sob groan moan cough whistle knock
    """
  var sounds = "voice sound noise song laughter heard cry cries crying reply replies replying"
  for verb in verbs.words() {
    sounds.add(" {verb} {verb}s {verb.trim_suffix("e").replace("sob", "sobb")}ing")
  }

  expect events_of("Bob {each(sounds.words().list())} from offstage") == [:voice([bob])]
  expect events_of("We hear Bob from offstage") == [:voice([bob])]
}

test "someone who comes on isn't a voice, whatever sound they make" {
  form = each(
    "Bob runs on~, shouting",
    "Bob emerges~ with a cry",
    "Bob staggers in~ and shouts",
    "Bob staggers in singing~",
    "Bob dances singing in~",
    "Bob staggers in at a call~",
    "~ Bob staggers in singing",
    "Hearing a shout Bob runs on~",
    "Bob staggers in from within",
    "Bob staggers in from far offstage",
    "Bob creeps in without being heard",
  )
  var place = Place.away
  for event in events_of(form.replace("~", from_offstage())) { place = place.after(event, bob) }
  expect place.is_present()
}

fn arrival(direction: Str) -> Text {
  """
    [Enter ANN]
    ANN: Where is he?
    [Bob calls from offstage.]
    {direction}
    ANN: There you are.
    [Enter CY]
    CY: Good morning to you both.
    [Exeunt]
    [Enter BOB]
    BOB: Alone at last.
    [Exit]
    """
}

test "someone who comes on from offstage is present" with scenarios {
  input = arrival(each("[Bob runs on from offstage.]", "[Bob staggers in from offstage, soaked.]"))
  present = """
    Line  Speaker    On stage
       2  ANN        ANN
       3  BOB (off)  ANN
       5  ANN        ANN, BOB
       7  CY         ANN, CY, BOB
      10  BOB        BOB
    """
  after_a_line = arrival("ANN: That is his voice.\n[Bob staggers in from offstage, soaked.]")
  with_tool(() => {
    expect run_command("lines -", input: input) == prints(present)
    expect run_command("pairs - --gap 0", input: after_a_line)
      == prints("No two roles can be doubled.")
  })
}

test "a role that waits or makes a sound offstage or within is a voice" {
  expect events_of(
    each(
      "Bob waits in silence offstage",
      "Bob cries within",
      "Bob's voice is heard",
      "Bob sings offstage",
    )
  ) == [:voice([bob])]
}

test "someone who makes a sound offstage, or is just there, isn't on stage" {
  action =
    each("", "is", "remains", "can be heard", "is still singing", "angrily calls", "starts to sing")
  expect events_of("Bob {action} offstage") == [:voice([bob])]
}

test "a sound that starts its sentence isn't taken for someone on stage" {
  sound = each("Laughter from Bob", "Shouts from Bob", "Sounds of Bob moving", "A scream from Bob")
  expect events_of("{sound} offstage") == [:voice([bob])]
}

test "whoever listens to a voice is on stage, and its owner is heard" {
  form = each("Ann hears Bob", "Ann hears Bob's voice from", "Ann listens to Bob singing")
  expect events_of("{form} offstage") == [:business([ann]), :voice([bob])]
}

test "whoever does something toward the wings is on stage, as if the place weren't given" {
  action = each(
    "looks",
    "anxiously points",
    "throws a shoe",
    "waves to someone",
    "hears a cry from",
    "listens to a noise",
    "jumps at a knock",
  )
  place = each("offstage", "off-stage", "off stage", "within")
  expect events_of("Bob {action} {place}") == events_of("Bob {action}")
}

test "someone who looks offstage is on stage" with scenarios {
  input = """
    [Bob looks offstage]
    [Enter Ann]
    ANN: What is he looking at?
    [Exeunt]
    [Enter Bob]
    BOB: Alone at last.
    """
  with_tool(() => { expect not may_double(input, "ANN", "BOB") })
}

// Each place that a direction can stand in. Bob has left by then, and Ann is on stage.
fn setting() -> Text {
  before = each("ANN: Hi\n[~]\nHi", "ANN: [~] Hi", "[~]\nANN: Hi")
  "[Enter Bob]\nBOB: Hi [Exit]\n[Enter Ann]\n{before}"
}

test "offstage means the same when it's set off" {
  script = setting()
  said = each(
    "Bob's voice is heard",
    "Bob's voice",
    "we hear Bob singing",
    "the voice of Bob",
    "a cry from Bob",
    "shouts from Bob",
    "Bob calls",
    "Bob singing",
  )
  place = each("offstage", "Off stage", "off-stage", "From offstage")
  set_off = each("{place}, {said}", "{place}: {said}", "{said}, {place}", "{said} ({place})")
  expect events_in(script.replace("~", set_off)) == events_in(script.replace("~", "{said} {place}"))
}

test "whoever hears a voice is still on stage when offstage is set off" {
  direction = each("Offstage, Ann hears Bob", "Ann hears Bob (offstage)")
  expect events_in("BOB: Hi\nANN: Hi [{direction}]")[2..] == [:business([ann]), :voice([bob])]
}

test "unseen changes nothing about someone who is shown to be there" {
  script = setting()
  said = each(
    "behind the curtain stands Bob",
    "hiding in the chest is Bob",
    "at the window Bob listens",
    "lights up on Bob",
    "we know that Bob is there",
    "King Bob listens",
    "Bob listens",
    "exit Bob",
  )
  set_off = each("{said}, unseen", "{said} (unseen)", "{said} - still unseen")
  expect events_in(script.replace("~", set_off)) == events_in(script.replace("~", said))
}

test "nobody who is called offstage or unseen is lost, and the speaker stays on stage" {
  script = setting()
  direction = each(
    "Suddenly, ~, Bob's voice is heard",
    "~, faint and far away, the voice of Bob",
    "Bob's voice, ~, is heard",
    "Bob's laughter, ~",
    "Bob's voice; ~",
    "~, Bob waits",
    "~, in the hall Bob's voice rises",
    "Ann sits, and Bob's voice is heard ~",
    "Ann waves to Bob, ~",
    "Ann waves to Bob, who is ~",
    "Calling to Bob, who is ~",
    "Listening to Bob sing, ~",
    "~, a laughing Bob calls",
    "Ann throws a rose to Bob ~",
    "The figure of Bob, ~",
    "The light shifts to Bob, ~",
    "Cy enters as Bob's voice is heard, ~",
  )
  play = Play(script.replace("~", direction.replace("~", each("offstage", "off stage", "unseen"))))
  ann_enters = play.beats.find_where(beat => beat.event == :entrance([ann])) else panic("she does")
  expect stage.follow(play.beats, bob)[ann_enters..].any(presence => presence != :absent)
  expect play.beats.last()?.event == :speech([ann])
}

test "any word that would mark a speaker has someone else's voice heard" {
  place = each("off", "O.S.", "V.O.", "within", "still off")
  direction = each("Bob's voice ({place})", "{place}, Bob's voice is heard")
  expect events_in("BOB: Hi\nANN: Hi [{direction}] Hi")[2..] == [:voice([bob]), :speech([ann])]
}

test "a sound from offstage doesn't make a voice of everyone who is spoken of" {
  direction = each("Ann calls for Bob as a bell rings offstage", "Ann, unseen, hides Bob's hat")
  expect events_in("BOB: Hi\nANN: Hi [{direction}]").last() == :mention([bob])
}

test "someone is present or heard though offstage or unseen is set off" with scenarios {
  input = """
    [Enter Bob]
    BOB: Anyone home?
    [Exit Bob]
    [Enter Ann]
    ANN: Who is there?
    [Offstage, Bob's voice is heard]
    Only the wind.
    [From offstage, Bob's voice is heard]
    Only the wind.
    [We hear Bob singing, offstage]
    Only the wind.
    [Bob's voice (offstage)]
    Only the wind.
    [Behind the curtain stands Bob, unseen]
    Or the cat.
    [Exeunt]
    [Enter Ann]
    ANN: I will look.
    [Exit Ann]
    [Offstage, calling to Bob]
    Is that you?
    """
  expected = """
    Line  Speaker    On stage
       2  BOB        BOB
       5  ANN        ANN
       6  BOB (off)  ANN
       7  ANN        ANN
       8  BOB (off)  ANN
       9  ANN        ANN
      10  BOB (off)  ANN
      11  ANN        ANN
      12  BOB (off)  ANN
      13  ANN        ANN
      15  ANN        BOB?, ANN
      18  ANN        ANN
      21  ANN (off)  nobody
    """
  with_tool(() => {
    expect run_command("lines -", input: input) == prints(expected)
  })
}
