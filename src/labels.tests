test "each style of label" {
  expect parse("ANN: Hi: you")
    == Label { style: :colon, name: "ANN", notes: "", speech: " Hi: you" }
  expect parse("Duke of York: Hi")?.style == :mixed_case
  expect parse("MRS. McGEE. O GOD: no")
    == Label { style: :period, name: "MRS. McGEE", notes: "", speech: " O GOD: no" }
  expect parse("CAPT. Go softly on.")?.name == "CAPT"
  expect parse("1st WITCH and ÉLISE")?.style == :own_line
}

test "notes may come before a label's mark" {
  expect parse("GHOST (O.S.) [sadly]: Swear.")
    == Label { style: :colon, name: "GHOST", notes: "(O.S.) [sadly]", speech: " Swear." }
}

expect parse(
  each("", ": a", "I told Bob: no", "Bob.", "Bob", "BOB!", "I. Who?", "BOB,", "10:30", "BOB (a: b")
) is none

test "the commonest style is the script's" {
  expect usual_style(["ANN: Who?", "BOB."]) == :colon
  expect usual_style(["ACT I", "SCENE I", "ANN. Who?"]) == :period
}

test "headings" {
  heading = each(
    "ACT I",
    "SCENE 2. A room",
    "ACT ONE SCENE ii",
    "Scene 3",
    "Act 1, Scene 2",
    "SCENE: A bar",
    "EPILOGUE.",
  )
  expect is_heading(heading, starts_paragraph: false)
  expect is_heading("Scene 2: A room")
    and not is_heading("Scene 2: A room", starts_paragraph: false)
}

expect not is_heading(
  each(
    "Act one part",
    "ACT I SAY",
    "Act, I say",
    "Act two, he said",
    "scene 2",
    "PROLOGUE: Hi",
    "Scenery",
  )
)
