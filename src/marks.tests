// Marks that put the speaker offstage, and the directions that only look like one.
import ./directions { ann, bob }
import ./helpers { events_in, present_after }

test "a speech that's marked as offstage is a voice, until the next label" {
  speech = each(
    "ANN [within]: Hi",
    "ANN (O.S.): Hi",
    "ANN: (crossly, from off stage) Hi",
    "ANN:\n[_Within._] Hi",
    "ANN'S VOICE: Hi",
  )
  expect events_in("{speech}\nANN: Hi") == [:voice([0]), :speech([0])]
  expect events_in(each("ANN (taking off her hat): Hi", "ANN: [Knocking within] Hi"))
    == [:speech([0])]
}

test "an offstage mark is told from someone else's voice" {
  mark = each("from offstage", "to Bob, from offstage", "returning, off", "off, Bob listening")
  expect events_in("ANN [{mark}]: Hi\nBOB: Hi") == [:voice([0]), :speech([1])]

  call = each("Bob calls, from offstage", "From offstage, Bob calls", "Bob, from offstage, calls")
  expect events_in("ANN: Hi [{call}] Hi\nBOB: Hi")
    == [:speech([0]), :voice([1]), :speech([0]), :speech([1])]
}

test "an entrance isn't taken for an offstage mark on the speech before it" {
  expect present_after("Enter Cy, from offstage").has("CY")
}

test "a name that's only the speaker's object leaves a mark as it is" {
  said = each(
    "calling to Bob",
    "calling Bob",
    "calls out to Bob and Cy",
    "she shouts for Bob",
    "as if to Bob",
    "to her Bob",
    "calling to the other Guards",
    "with two Guards",
    "angry with Bob",
    "throwing a shoe at Bob",
    "imitating Bob's voice",
    "knocking on Bob's door",
    "calling from Bob's room",
    "in Bob's room",
  )
  mark = each("Offstage, {said}", "{said}, offstage", "unseen, {said}")
  speech = each("ANN: Hi [{mark}] Hi", "ANN [{mark}]: Hi", "ANN ({mark}): Hi")
  events = events_in("[GUARDS = Bob, Cy]\nBOB: Hi\nCY: Hi\n{speech}")
  expect events.last() == :voice([2]) and not events.has(:voice([bob]))
}

test "beside a label, a mark may name its speaker, or say what goes on meanwhile" {
  mark = each("[Ann's voice, offstage]", "[off, as Bob listens]", "(off, Bob laughing)")
  expect events_in("BOB: Hi\nANN {mark}: Hi") == [:speech([bob]), :voice([ann])]
}
