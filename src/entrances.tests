// Who an entrance brings on, however it is worded.
import server/scenarios { run_command }
import ./directions { ann, bob, company, events_of, lords, newcomer }
import ./helpers { how_or_when, present_after }
import ./main { may_double, prints, with_tool }
import ./play { Play }

test "an entrance brings on everyone whom it lists" {
  direction = each(
    "Enter ANN and BOB",
    "_Re-enter Ann, Bob._",
    "ENTER ANN WITH BOB",
    "Enter: Ann & Bob",
    "Suddenly, Ann and Bob rush in",
    "Ann enters, followed by Bob",
    "Trumpets sound, and enter Ann and Bob",
  )
  expect events_of(direction) == [:entrance([ann, bob])]
  expect events_of("Enter the Lords") == [:entrance(lords)]
}

test "anyone who may have entered is counted" {
  expect events_of("Enter Ann and one of the Lords")
    == [:entrance([ann]), :possible_entrance(lords)]
  expect events_of("Enter a Lord") == [:possible_entrance(lords)]
  expect events_of("Enter Ann, carrying Bob") == [:entrance([ann]), :possible_entrance([bob])]
  expect events_of("She returns with Bob") == [:entrance([bob]), :unnamed_entrance]
  expect events_of("Enter all") == [:possible_entrance([0, 1, 2, 3, 4]), :unnamed_entrance]
  expect events_of("Lights up on Ann") == [:possible_entrance([ann])]
}

test "a longer form of a name may mean that role, each time" {
  var known = company()
  for _ in 0..2 {
    expect interpret(edit known, "Enter Queen Ann")
      == [:entrance([newcomer]), :possible_entrance([ann])]
  }
}

// Each has a ~ where more words can go.
const entrances = """
  Enter Cy~
  Enter Cy~, followed by a Servant
  Cy enters~ with a Servant
  Cy comes in~, followed by a servant
  Cy appears~
  Cy staggers in~
  Queen Cy comes in~
  He enters~
  He returns~
  He reappears~
  He comes back~
  He hurries in~
  They arrive~
  All come in~
  The butler comes in~
  A Servant appears~
  A servant rushes in~
  Tom walks in~
  Ann exits as he comes in~
  """

test "more words after the verb of an entrance never make anyone absent" {
  form = each(entrances.lines())
  short = present_after(form.replace("~", ""))
  expect short.any(name => name != "ANN")
  expect present_after(form.replace("~", how_or_when())).has_all(short)
}

test "more words before or inside the verb of an entrance never make anyone absent" {
  (short, long) = each(
    ("He comes in", "He comes running in"),
    ("He hurries back", "He hurries straight back"),
    ("A Servant enters", "A moment later a Servant enters"),
    ("A Servant enters", "A Servant, soaked, enters"),
    ("A Servant enters", "A Servant with a tray enters"),
    ("Tom enters", "At last Tom wearily enters"),
    ("Enter a Servant", "Enter slowly a Servant"),
    ("Enter a servant", "Enter, from the left, a servant"),
  )
  expect present_after(long).has_all(present_after(short))
}

test "a verb that only looks like an entrance brings nobody on" {
  direction = each(
    "Ann returns a book",
    "Ann appears nervous",
    "Ann walks back to the window and appears to listen",
    "Ann looks at her watch and appears worried",
    "She returns the book",
    "She goes back to her knitting",
    "She appears to be asleep",
    "She goes on reading",
    "The lights come on",
    "Silence returns to the house",
  )
  expect present_after(direction) == Set.of(["ANN"])
  expect Play("[Enter Ann]\n[{direction}]").remarks.is_empty()
}

test "someone with no name comes on in company as they would alone" {
  form = each(
    "Enter Cy and ~",
    "Enter Cy with ~",
    "Enter Cy, a Servant, and ~",
    "Cy enters, followed by ~",
    "Cy enters slowly with ~",
    "Cy and ~ enter",
    "Cy comes in carrying a lamp, followed by ~",
    "Cy appears at the window with ~",
  )
  direction =
    form.replace("~", each("the others", "others", "all the rest", "everyone else", "them"))
  expect present_after(direction).has("BOB")
  expect Play("[{direction}]\nCY: Hi").remarks == [(1, :unnamed_entrance)]
}

test "others who are already there don't come on with someone" {
  direction =
    each("Cy enters and the others rise", "Enter Cy, the rest watching", "Enter Cy with her hat")
  expect present_after(direction) == Set.of(["ANN", "CY"])
}

test "those who come back as the others aren't doubled with whoever brings them" with scenarios {
  input = "[Enter Ann and Bob]\nANN: Find Di. [Exit Bob]\n[Enter Di and the others]\nDI: Here."
  with_tool(() => { expect not may_double(input, "DI", "BOB") })
}

test "someone who calls and then enters with no name isn't doubled with those he joins"
    with scenarios {
  input = """
    [Enter Ann]
    ANN: Bob!
    BOB (off): Coming!
    [He enters]
    [Exit Ann]
    [Enter Di]
    DI: Hello, Bob.
    """
  with_tool(() => { expect not may_double(input, "BOB", "DI") })
}

fn everyone_on_stage() -> Text {
  who = each("Everyone is", "everybody is", "All are")
  "{who} {each("on stage", "on the stage", "onstage", "on-stage", "discovered")}"
}

test "saying that everyone is on stage is the same as Enter all, wherever it's said" {
  form = each(
    "[~]",
    "[Morning. ~. A bell rings.]",
    "[Exit Ann; ~]",
    "[~. Exit Bob.]",
    "[~ dancing]",
    "[~, Bob in front]",
    "[~, unseen]",
    "[~ with a Servant]",
    "SCENE 2. ~.",
  )
  script = "BOB: Hi [Exit]\nCY: Hi\nSCENE 1\n[Enter Ann]\nANN: Hi\n{form}\nANN: Hi"
  said = script.replace("~", everyone_on_stage())
  (plain, other) = if each(false, true) {
    (Play(script.replace("~", "Enter all").upper_ascii()), Play(said.upper_ascii()))
  } else {
    (Play(script.replace("~", "Enter all")), Play(said))
  }

  expect (other.roles, other.beats, other.remarks) == (plain.roles, plain.beats, plain.remarks)
}

test "more words around everyone's being on stage never make anyone absent" {
  lead = each("", "Morning, ", "As the curtain rises, ", "Ann exits as ", "Ann sits, and ")
  who = each("everyone is", "everyone is already", "all are now", "all, at last, are back")
  place = each("on stage", "on the stage")
  expect present_after("{lead}{who} {place}{how_or_when()}") == Set.of(["CY", "ANN", "BOB"])
}

test "talk of everyone brings nobody on unless it says that they're on stage" {
  direction = each(
    "Everyone on stage freezes",
    "All is quiet",
    "All is quiet on stage",
    "Everyone is silent",
    "All are on their feet",
    "Everyone is not on stage",
    "Everyone on the stage freezes",
    "Everyone is on the stairs",
    "Everyone is asleep on stage",
    "Everyone is. On stage, a lamp",
  )
  expect present_after(direction) == Set.of(["ANN"])
  expect Play("[Enter Ann]\n[{direction}]").remarks.is_empty()
}

test "everyone is present if a direction says that they're on stage" with scenarios {
  input = """
    [Enter ANN]
    ANN: Good night.
    [Everyone on stage freezes]
    ANN: It is cold.
    [Exit]
    [Enter BOB]
    BOB: Good night.
    [Exit]
    SCENE 2
    [Morning. Everyone is on stage.]
    ANN: Hurrah!
    [Exeunt]
    """
  present = """
    Line  Speaker  On stage
       2  ANN      ANN
       4  ANN      ANN
       7  BOB      BOB
       9  --       SCENE 2
      11  ANN      ANN, BOB?
    """
  with_tool(() => {
    expect run_command("lines -", input: input) == prints(present)
    expect not may_double(input, "ANN", "BOB")
  })
}

test "everyone is present if a direction says that they're on the stage" with scenarios {
  input = """
    [Enter Ann and Bob]
    ANN: Good night.
    BOB: Good night.
    [Exeunt]
    SCENE 2
    [Everyone is on the stage]
    ANN: Good morning.
    """
  present = """
    Line  Speaker  On stage
       2  ANN      ANN, BOB
       3  BOB      ANN, BOB
       5  --       SCENE 2
       7  ANN      ANN, BOB?
    """
  with_tool(() => {
    expect run_command("lines -", input: input) == prints(present)
  })
}
