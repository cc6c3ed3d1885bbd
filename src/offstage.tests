// "Offstage" and "unseen", in whole scripts: whom they're about, wherever they stand.
import ./helpers { events_in }
import ./play { Play }
import ./stage

const bob = 0
const ann = 1

// Each place that a direction can stand in. Bob has left by then, and Ann is on stage.
fn setting() -> Text {
  before = each("ANN: Hi\n[~]\nHi", "ANN: [~] Hi", "[~]\nANN: Hi")
  "[Enter Bob]\nBOB: Hi [Exit]\n[Enter Ann]\n{before}"
}

test "offstage means the same when it's set off" {
  script = setting()
  said = each(
    "Bob's voice is heard",
    "Bob's voice",
    "we hear Bob singing",
    "the voice of Bob",
    "a cry from Bob",
    "shouts from Bob",
    "Bob calls",
    "Bob singing",
  )
  place = each("offstage", "Off stage", "off-stage", "From offstage")
  set_off = each("{place}, {said}", "{place}: {said}", "{said}, {place}", "{said} ({place})")
  expect events_in(script.replace("~", set_off)) == events_in(script.replace("~", "{said} {place}"))
}

test "whoever hears it is still on stage" {
  direction = each("Offstage, Ann hears Bob", "Ann hears Bob (offstage)")
  expect events_in("BOB: Hi\nANN: Hi [{direction}]")[2..] == [:business([ann]), :voice([bob])]
}

test "unseen changes nothing about someone who is shown to be there" {
  script = setting()
  said = each(
    "behind the curtain stands Bob",
    "hiding in the chest is Bob",
    "at the window Bob listens",
    "lights up on Bob",
    "we know that Bob is there",
    "King Bob listens",
    "Bob listens",
    "exit Bob",
  )
  set_off = each("{said}, unseen", "{said} (unseen)", "{said} - still unseen")
  expect events_in(script.replace("~", set_off)) == events_in(script.replace("~", said))
}

test "nobody who is called offstage or unseen is lost, and the speaker stays on stage" {
  script = setting()
  direction = each(
    "Suddenly, ~, Bob's voice is heard",
    "~, faint and far away, the voice of Bob",
    "Bob's voice, ~, is heard",
    "Bob's laughter, ~",
    "Bob's voice; ~",
    "~, Bob waits",
    "~, in the hall Bob's voice rises",
    "Ann sits, and Bob's voice is heard ~",
    "Ann waves to Bob, ~",
    "Ann waves to Bob, who is ~",
    "Calling to Bob, who is ~",
    "Listening to Bob sing, ~",
    "~, a laughing Bob calls",
    "Ann throws a rose to Bob ~",
    "The figure of Bob, ~",
    "The light shifts to Bob, ~",
    "Cy enters as Bob's voice is heard, ~",
  )
  play = Play(script.replace("~", direction.replace("~", each("offstage", "off stage", "unseen"))))
  ann_enters = play.beats.find_where(beat => beat.event == :entrance([ann])) else panic("she does")
  expect stage.follow(play.beats, bob)[ann_enters..].any(presence => presence != :absent)
  expect play.beats.last()?.event == :speech([ann])
}

test "any word that would mark a speaker has someone else's voice heard" {
  place = each("off", "O.S.", "V.O.", "within", "still off")
  direction = each("Bob's voice ({place})", "{place}, Bob's voice is heard")
  expect events_in("BOB: Hi\nANN: Hi [{direction}] Hi")[2..] == [:voice([bob]), :speech([ann])]
}

test "a name that's only the speaker's object leaves a mark as it is" {
  said = each(
    "calling to Bob",
    "calling Bob",
    "calls out to Bob and Cy",
    "she shouts for Bob",
    "as if to Bob",
    "to her Bob",
    "calling to the other Guards",
    "with two Guards",
    "angry with Bob",
    "throwing a shoe at Bob",
    "imitating Bob's voice",
    "knocking on Bob's door",
    "calling from Bob's room",
    "in Bob's room",
  )
  mark = each("Offstage, {said}", "{said}, offstage", "unseen, {said}")
  speech = each("ANN: Hi [{mark}] Hi", "ANN [{mark}]: Hi", "ANN ({mark}): Hi")
  events = events_in("[GUARDS = Bob, Cy]\nBOB: Hi\nCY: Hi\n{speech}")
  expect events.last() == :voice([2]) and not events.has(:voice([bob]))
}

test "beside a label, a mark may name its speaker, or say what goes on meanwhile" {
  mark = each("[Ann's voice, offstage]", "[off, as Bob listens]", "(off, Bob laughing)")
  expect events_in("BOB: Hi\nANN {mark}: Hi") == [:speech([bob]), :voice([ann])]
}

test "a sound from offstage doesn't make a voice of everyone who is spoken of" {
  direction = each("Ann calls for Bob as a bell rings offstage", "Ann, unseen, hides Bob's hat")
  expect events_in("BOB: Hi\nANN: Hi [{direction}]").last() == :mention([bob])
}
