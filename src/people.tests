import ./layout

fn company() -> Names {
  Names(layout.cut("MACBETH:\nLADY MACBETH:\nFIRST WITCH:\nSECOND WITCH:\nTHIRD WITCH:\nA:"))
}

fn listed(text: Str) -> List<Party> { read_list(company(), words.split(text)).parties }
fn stranger(name: Str) -> Party { :stranger(words.split(name)) }

test "the longest name is taken, whatever its case" {
  expect listed("Lady Macbeth, and MACBETH, followed by the first witch")
    == [:known([1]), :known([0]), :known([2])]
  expect listed("Young Macbeth and Macbeth Junior")
    == [stranger("Young Macbeth"), stranger("Macbeth Junior")]
  expect listed(each("Macbeth's servant", "She", "slowly", "")).is_empty()
}

test "a group is only certain if all of it is meant" {
  expect listed(each("Witches", "the Witches", "Three Witches", "3 witches", "the three Witches"))
    == [:known([2, 3, 4])]
  expect listed(each("two Witches", "a Witch", "a witch", "some Witches")) == [:some_of([2, 3, 4])]
}

test "a plain noun is a person, unless it's carried" {
  expect listed("A and a guard, with a torch") == [:known([5]), stranger("guard")]
  expect listed("A Servant with the Duke of York")
    == [stranger("Servant"), stranger("Duke of York")]
}

test "names outside a list" {
  expect named_in(company(), words.split("gives Lady Macbeth a note from Macbeth, in A's hat"))
    == Named { seen: [1], spoken_of: [0, 5] }
  expect named_in(company(), words.split(each("the body of Macbeth", "Macbeth's ghost"))).seen
    == [0]
}
