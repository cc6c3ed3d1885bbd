// Shows each clause, with its verb in angle brackets.
fn shown(direction: Str) -> List<Text> {
  tokens = words.split(direction)
  split(tokens).map(clause => {
    "{words.phrase_key(clause.before)}<{words.phrase_key(clause.verb)}>{words.phrase_key(clause.after)}"
  })
}

test "each sentence and each verb has a clause" {
  expect shown("Thunder. Exit Ann and Bob, and enter Cy; Di remains.")
    == ["thunder<>", "<exit>ann and bob ,", "<enter>cy", "di<remains>"]
  expect shown("Ann leaves the room as Bob and Cy run in")
    == ["ann<leaves the room>", "bob and cy<run in>"]
}

test "a name between two verbs goes with the one that keeps it on stage" {
  expect shown("Exit Ann, Bob and Cy enter") == ["<exit>ann", "bob and cy<enter>"]
  expect shown("Enter Ann, Bob and Cy exit") == ["<enter>ann , bob", "cy<exit>"]
}

test "words that only look like movement aren't a clause's verb" {
  direction = each("ann leaves a note", "ann runs out of ink", "ann points to the exit", "ann goes")
  expect shown(direction) == ["{direction}<>"]
}
