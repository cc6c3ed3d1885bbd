// Misreadings from the limits in README.md, each beside the wording that it says to write instead.
// If one of them is ever read rightly, its row there has to go.
import ./helpers { presence_at_end }
import ./play { Play }

const guards = "[Enter Guard 1 and Guard 2]\nGUARD 1: Hi\nGUARD 2: Hi\n[Exeunt]"
const smiths = "[Enter Mr. Smith and Mrs. Smith]\nMR. SMITH: Hi\nMRS. SMITH: Hi\n[Exeunt]"

// Ann and Bob are on stage for the text, and the guards and the Smiths have left.
fn script_with(text: Str) -> Text {
  "{guards}\n{smiths}\nSCENE 2\n[Enter Ann and Bob]\nANN: Hi\nBOB: Hi\n{text}\nALL: Hi"
}

fn is_there(role: Str, text: Str) -> Bool {
  presence_at_end(script_with(text)).get(role) is some(:present | :presumed)
}

test "Bob is taken off too soon, until the direction is reworded" {
  (misread, reworded) = each(
    ("Bob goes out and stays in the doorway", "Bob stands in the doorway"),
    ("Exit Bob. He remains in the doorway", "Bob stands in the doorway"),
    ("Bob goes out. He stops at the door", "Bob stands in the doorway"),
    ("Ann and Bob go out, and Bob stops at the door", "Exit Ann. Bob stops at the door"),
    ("Bob strikes a match, it flares and goes out", "Bob strikes a match. It dies"),
    ("Bob nods, so the waiter bows and leaves", "Enter a Waiter] [Exit Waiter"),
    ("Bob exits the wardrobe", "Bob climbs out of the wardrobe"),
    ("Exeunt. He is left alone", "Exeunt all but Bob"),
  )
  expect not is_there("BOB", "[{misread}]") and is_there("BOB", "[{reworded}]")
}

test "an exit during the next speech is made before it" {
  expect not is_there("BOB", "[Bob exits during the next speech]")
}

test "a label is read as dialogue, until its note is in parentheses on one line" {
  (usual, misread, reworded) = each(
    ("ANN.", "BOB, aside.", "BOB (aside)."),
    ("ANN.", "BOB (crossing to\nthe door).", "BOB (crossing to the door)."),
    ("Ann:", "Bob, aside:", "Bob (aside):"),
    ("Ann:", "Bob to Ann:", "Bob (to Ann):"),
  )
  expect Play("{usual} Hi\n{misread} Hi").roles == ["ANN"]
  expect Play("{usual} Hi\n{reworded} Hi").roles == ["ANN", "BOB"]
}

test "someone who is there isn't counted, until the direction is reworded" {
  (role, misread, reworded) = each(
    ("GUARD 2", "Enter Ann with Guard 1 and 2", "Enter Ann with Guard 1 and Guard 2"),
    ("MR SMITH", "Enter the Smiths", "SMITHS = Mr. Smith, Mrs. Smith] [Enter the Smiths"),
    ("WIFE", "Enter Bob and his wife", "Enter Bob and his Wife"),
    ("BOY", "Enter Bob leading a Boy", "Enter Bob and a Boy"),
    ("BOB", "He comes back to the table", "Enter Bob"),
    ("SERVANT", "Enter a servant carrying a lamp", "Enter a Servant carrying a lamp"),
    ("BOB", "Ann waves to Bob; he is unseen", "Ann waves to Bob, who is unseen"),
    ("BOB", "A shot offstage wakes Bob", "A shot offstage. Bob wakes"),
  )
  expect not is_there(role, "[Exit Bob] [{misread}]") and is_there(role, "[Exit Bob] [{reworded}]")
}

test "an exit is missed with no warning, until it's reworded" {
  (role, misread, reworded) = each(
    ("BOB", "Bob goes out into the garden", "Exit Bob into the garden"),
    ("BOB", "Bob withdraws", "Exit Bob"),
    ("GUARD 2", "The Guards go out without Guard 1", "Exit Guard 2"),
  )
  expect presence_at_end(script_with("[Enter the Guards] [{misread}]")).get(role) == :present
  expect not is_there(role, "[Enter the Guards] [{reworded}]")
}

test "a role is added that the play doesn't have, until the text is reworded" {
  (added, misread, reworded) = each(
    ("BOOK", "[Enter Bob, a book and a candle in hand]", "[Enter Bob with a book and a candle]"),
    ("MR", "[Enter Mr. and Mrs. Smith]", "[Enter Mr. Smith and Mrs. Smith]"),
    ("GUARDS 1", "[Enter Guards 1 and 2]", "[Enter Guard 1 and Guard 2]"),
    ("MUSIC", "[Music comes in]", "[Music]"),
    ("OFFSTAGE", "[Offstage, Bob enters]", "[Bob enters from offstage]"),
    ("LAWYER", "[Enter Bob, a lawyer]", "[Enter Bob, who is a lawyer]"),
    ("5", "[Writes 2 + 2 = 5]", "[Writes 2 + 2 equals 5]"),
    ("ALL THREE", "ALL THREE: Hi", "ALL: Hi"),
  )
  cast = Play(script_with("")).roles
  expect Play(script_with(misread)).roles == cast + ["{added}"]
  expect Play(script_with(reworded)).roles == cast
}

test "a speech by ALL and BOB is Bob's alone" {
  expect Play("ALL and BOB: Hi").beats == Play("BOB: Hi").beats
}
