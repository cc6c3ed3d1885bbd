fn contents(text: Str) -> List<Content> { cut(text).map(piece => piece.content) }

test "only the dialogue in a speech is counted" {
  expect contents("ANN (off): One [she coughs] two (slowly) three.\n# BOB: cut\nFour five") == [
    :label("ANN"),
    :note("off"),
    :dialogue(1),
    :direction("she coughs"),
    :dialogue(1),
    :note("slowly"),
    :dialogue(1),
    :dialogue(2),
  ]
}

test "a direction may span lines, and come before a label" {
  expect cut("\r\n[Enter\r\n  ANN: slowly] ANN: Hi") == [
    Piece { line: 2, content: :direction("Enter ANN: slowly") },
    Piece { line: 3, content: :label("ANN") },
    Piece { line: 3, content: :dialogue(1) },
  ]
}

test "a heading may be in brackets, or have a direction after it" {
  expect contents("SCENE 1. A room [Enter Ann]")
    == [:heading("SCENE 1. A room"), :title("SCENE 1. A room"), :direction("Enter Ann")]
  expect contents("[Act 2]") == [:heading("Act 2"), :direction("Act 2")]
}

test "dialogue that looks like a label or a direction is still dialogue" {
  expect contents("ANN: Who?\nBOB.\nEnter Bob, I said.")[2..]
    == [:label_lookalike("BOB"), :dialogue(1), :direction_lookalike, :dialogue(4)]
  expect contents("BOB, aside: No")[0] == :label_lookalike("BOB,")
  expect contents("(Bob exits)") == [:note("Bob exits")]
}

test "brackets have to match" {
  expect cut("ANN: Hi\n[Exit\nBOB: Hi") fails BadScript {
    line: 2,
    reason: "this [ is never closed",
  }

  expect cut("[Exit\nBOB: Hi\n[Exit]") fails BadScript { line: 1, .. }
  expect cut("\nExit]") fails BadScript { line: 2, reason: "this ] has no [ before it" }
}

expect cut("ANN: Hi\rBOB: Hi") == cut("ANN: Hi\nBOB: Hi")
