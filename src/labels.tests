test "a label is read in each of the four styles" {
  expect parse("ANN: Hi: you")
    == Label { style: :colon, name: "ANN", notes: "", speech: " Hi: you" }
  expect parse("Duke of York: Hi")?.style == :mixed_case
  expect parse("MRS. McGEE. O GOD: no")
    == Label { style: :period, name: "MRS. McGEE", notes: "", speech: " O GOD: no" }
  expect parse("CAPT. Go softly on.")?.name == "CAPT"
  expect parse("1st WITCH and ÉLISE")?.style == :own_line
}

test "notes may come before a label's mark" {
  expect parse("GHOST (O.S.) [sadly]: Swear.")
    == Label { style: :colon, name: "GHOST", notes: "(O.S.) [sadly]", speech: " Swear." }
}

expect parse(
  each("", ": a", "I told Bob: no", "Bob.", "Bob", "BOB!", "I. Who?", "BOB,", "10:30", "BOB (a: b")
) is none

test "the commonest style is the script's" {
  expect usual_style(["ANN: Who?", "BOB."]) == :colon
  expect usual_style(["ACT I", "SCENE I", "ANN. Who?"]) == :period
}

test "an act, a scene or an epilogue is a heading" {
  heading = each(
    "ACT I",
    "SCENE 2. A room",
    "ACT ONE SCENE ii",
    "Scene 3",
    "Act 1, Scene 2",
    "SCENE: A bar",
    "EPILOGUE.",
  )
  expect is_heading(heading, starts_paragraph: false)
  expect is_heading("Scene 2: A room")
    and not is_heading("Scene 2: A room", starts_paragraph: false)
}

expect not is_heading(
  each(
    "Act one part",
    "ACT I SAY",
    "Act, I say",
    "Act two, he said",
    "scene 2",
    "PROLOGUE: Hi",
    "Scenery",
  )
)

test "any scene's number makes a heading" {
  units = "one two three four five six seven eight nine".words().list()
  var numbers: List<Text> = ["113", "2b", "14a", "xliv"]
  for word in "ten eleven twelve thirteen fourteen fifteen sixteen seventeen eighteen nineteen".words() {
    numbers.push(word)
  }

  for tens in "twenty thirty forty fifty sixty seventy eighty ninety".words() {
    numbers.push(tens)
    for unit in units { numbers.extend(["{tens}-{unit}", "{tens} {unit}"]) }
  }

  for number in numbers {
    expect is_heading("SCENE {number.upper_ascii()}: A wood") and is_heading("Scene {number}")
  }
}
