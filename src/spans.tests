test "a line is cut at its first note or direction" {
  expect cut_first("Hi (aside) you") == (:spoken("Hi "), "(aside) you")
  expect cut_first("(aside) you") == (:note("aside"), " you")
  expect cut_first("[Exit (left)] you") == (:direction("Exit (left)", true), " you")
  expect cut_first("[Exit") == (:direction("Exit", false), "")
  expect cut_first("Ann] you", in_direction: true) == (:direction("Ann", true), " you")
}

test "a parenthesis is spoken unless it's closed before any direction" {
  expect cut_first("Hi (you") == (:spoken("Hi (you"), "")
  expect cut_first("(you [Exit] there)") == (:spoken("(you "), "[Exit] there)")
}

test "nothing is spoken inside a direction, however many lines it takes" {
  expect spoken_on(["a (b) c [d", "", "e", "f] g [h] i"]) == ["a  c ", "", "", " g  i"]
}
