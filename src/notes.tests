// A speaker who comes on by a note in their own speech.
import server/scenarios { run_command }
import ./helpers { events_in, how_or_when }
import ./main { may_double, prints, with_tool }

test "a speaker may enter during a speech" {
  expect events_in("ANN (off): Coming! (entering) Here.")
    == [:voice([0]), :entrance([0]), :speech([0])]
  expect events_in(each("ANN [entering]: Hi", "ANN: [Enter Ann] Hi"))
    == [:entrance([0]), :speech([0])]
}

test "each note that brings its speaker on is their entrance" {
  verb =
    each("entering", "enters", "re-entering", "coming in", "rushes on", "appearing", "returning")
  form = each("~", "slowly ~", "~ slowly", "~ with a tray", "~ from the garden", "~, soaked")
  note = form.replace("~", verb)
  expect events_in("ANN ({note}): Hi") == [:entrance([0]), :speech([0])]
  expect events_in("ANN (off): Hi ({note}) Hi") == [:voice([0]), :entrance([0]), :speech([0])]
  expect events_in("ANN [{note}]: Hi")[0] == :entrance([0])
}

test "a speaker who enters is on stage, whatever more the note says" {
  note = "entering{how_or_when()}"
  script = each("ANN (off): Hi ({note}) Hi", "ANN (off): Hi [{note}] Hi", "ANN [{note}]: Hi")
  expect events_in(script).last() == :speech([0])
}

test "a note that only looks like an entrance isn't one" {
  note =
    each("entering the figures", "returning the book", "coming back to the point", "cutting in")
  expect events_in("ANN ({note}): Hi") == [:speech([0])]
  expect events_in("ANN: Hi\nANN (returning): Hi") == [:speech([0]), :speech([0])]
}

test "a speaker who comes on by a note is present, and isn't reported" with scenarios {
  speech = each("BOB (off): Wait! (coming in) Here.", "BOB (entering slowly): Here.")
  input = "[Enter Ann]\nANN: Bob!\n{speech}\n[Exit Ann]\n[Enter Di]\nDI: Hello, Bob."
  with_tool(() => {
    expect not may_double(input, "BOB", "DI")
    expect run_command("check -", input: input) == prints("No warnings.")
  })
}
