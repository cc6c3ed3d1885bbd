fn names_in(text: Str) -> Names { Names(layout.cut(text)) }

test "labels name the roles" {
  names = names_in("THE KING: a\nANN & MR. BOB: b\nALL: c\nKING'S VOICE: d\nVOICE OF ANN: e")
  expect names.roles == ["THE KING", "ANN", "MR BOB"]
  expect names.speakers("Mr Bob, King and KING") == [2, 0] and names.speakers("ALL").is_empty()
}

test "numbered roles make a group" {
  names =
    names_in("WITCHES: a\nFIRST WITCH: b\n2ND WITCH: c\nLADY #1: d\nWATCHMAN TWO: e\n1 BOY: f")
  expect names.roles.size == 5 and names.speakers("WITCHES") == [0, 1]
  expect names.speakers("Ladies, Watchmen, Boys") == [2, 3, 4]
  expect names.family(words.split("Witch")) == [0, 1]
}

test "a definition makes a group or a second name" {
  names = names_in("PUCK: a\nROBIN: b\n1 ELF: c\n[Puck = Robin]\n[ELFS = Puck, Moth and Robin]")
  expect names.roles == ["ROBIN", "1 ELF", "MOTH"]
  expect names.speakers("PUCK") == [0] and names.speakers("ELFS") == [0, 2]
}

test "a definition can't be empty, repeated or circular" {
  text = each("\n[A =]", "\n[= A]", "\n[A = A]", "[A = B]\n[A = C]", "[A = B]\n[B = A]")
  expect names_in(text) fails BadScript { line: 2, .. }
}
