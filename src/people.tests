import server/scenarios
import ./helpers { events_in, present_after }
import ./layout
import ./main { may_double, with_tool }
import ./play { Play }
import ./stage

fn company() -> Names {
  Names(layout.cut("MACBETH:\nLADY MACBETH:\nFIRST WITCH:\nSECOND WITCH:\nTHIRD WITCH:\nA:"))
}

fn listed(text: Str) -> List<Party> { read_list(company(), words.split(text)).parties }
fn stranger(name: Str) -> Party { :stranger(words.split(name)) }

test "the longest name is taken, whatever its case" {
  expect listed("Lady Macbeth, and MACBETH, followed by the first witch")
    == [:known([1]), :known([0]), :known([2])]
  expect listed("Young Macbeth and Macbeth Junior")
    == [stranger("Young Macbeth"), stranger("Macbeth Junior")]
  expect listed(each("Macbeth's servant", "She", "slowly", "")).is_empty()
}

test "a group is only certain if all of it is meant" {
  expect listed(each("Witches", "the Witches", "Three Witches", "3 witches", "the three Witches"))
    == [:known([2, 3, 4])]
  expect listed(each("two Witches", "a Witch", "a witch", "some Witches")) == [:some_of([2, 3, 4])]
}

test "a plain noun is a person, unless it's carried" {
  expect listed("A and a guard, with a torch") == [:known([5]), stranger("guard")]
  expect listed("A Servant with the Duke of York")
    == [stranger("Servant"), stranger("Duke of York")]
}

test "a name outside a list is either seen or only spoken of" {
  expect named_in(company(), words.split("gives Lady Macbeth a note from Macbeth, in A's hat"))
    == Named { seen: [1], spoken_of: [0, 5] }
  expect named_in(company(), words.split(each("the body of Macbeth", "Macbeth's ghost"))).seen
    == [0]
}

test "what a role is called doesn't change a plain direction" {
  name = each("B", "C", "L", "R", "Center", "Will")
  form = each("Exit ~", "~ exits", "Exeunt ~ and Ann", "~ and Ann go out", "~ enters", "~ sits")
  script = "~: Hi\nANN: Hi\n[{form}]"
  expect events_in(script.replace("~", name.upper_ascii())) == events_in(script.replace("~", "BOB"))
}

test "an article in front of a name doesn't make it a shorter one" {
  form =
    each("Enter ~", "Exit ~", "~ sits", "Lights up on ~", "Exeunt all but ~", "~'s voice is heard")
  labels = each("DUKE: Hi", "DUKE: Hi\nDUKE OF YORK: Hi")
  expect Play("[{form.replace("~", "the Duke of York")}]\n{labels}")
    == Play("[{form.replace("~", "Duke of York")}]\n{labels}")
}

test "in capitals, the word after a known name isn't taken for part of it" {
  expect Play("[ENTER THE DUKE WEEPING]\nDUKE: Hi").roles == ["DUKE"]
}

test "how a longer name is spelled doesn't change who is meant" {
  (plain, other) = each(
    ("James's servant", "James' servant"),
    ("James's servant", "James’ servant"),
    ("James's Ghost", "James' Ghost"),
    ("the Duke of York", "THE DUKE OF YORK"),
  )
  form = each("Enter ~", "Exit ~", "~ sits", "Lights up on ~", "Exeunt all but ~", "~ calls within")
  labels = "JAMES: Hi\nDUKE: Hi"
  expect events_in("{labels}\n[{form.replace("~", other)}]")
    == events_in("{labels}\n[{form.replace("~", plain)}]")
}

test "a possessive is found, however many words the name has" {
  name = each("Ann", "First Guard", "the First Guard", "Mrs. Brown", "Duke of York")
  speech = "\n{name.upper_ascii()}: Hi"
  expect events_in("[{name}'s voice is heard]{speech}") == [:voice([0]), :speech([0])]
  expect events_in("[Lights up on {name}'s body]{speech}")
    == [:possible_entrance([0]), :speech([0])]
  expect events_in("[Lights up on {name}'s hat]{speech}") == [:mention([0]), :speech([0])]
}

test "a possessive may be that of any guard, or may be part of a name" {
  expect events_in("[A Guard's voice is heard]\n1 GUARD: Hi\n2 GUARD: Hi")[0] == :voice([0, 1])
  expect events_in("[Lights up on Ann's Father]\nANN'S FATHER: Hi")[0] == :possible_entrance([0])
}

test "a possessive in a new name still counts its owner as present" {
  expect present_after("Enter Cy's Double").has("CY")
}

test "a name that may stand for a role counts it as present, until it clearly leaves" {
  (known, name) = each(
    ("MR. BROWN: Hi", "Brown"),
    ("BROWN: Hi", "Mr Brown"),
    ("INSPECTOR GOOLE: Hi", "the Inspector"),
    ("DUKE OF YORK: Hi", "York"),
    ("YORK: Hi", "the Duke of York"),
    ("OLD SERVANT: Hi", "a servant"),
    ("BOB: Hi [Sir Robert Grey = Bob]", "Sir Robert"),
    ("BOB: Hi [GUARDS = Bob, Cy]", "a Guard"),
  )
  entrance = each("Enter ~", "Enter Ann and ~", "~ enters").replace("~", name)
  later = each("Exit Ann", "Exeunt all but ~", "Exeunt. Manet ~").replace("~", name)
  play = Play("{known}\nSCENE 2\n[{entrance}]\n[{later}]\nALL: Hi")
  expect stage.follow(play.beats, 0).last() == :presumed
}

test "a namesake who is spared by an exit is only presumed to stay" {
  going = each("Exeunt all but Young Siward", "Exeunt. Manet Young Siward")
  play = Play("[Enter Young Siward]\nSIWARD: Hi\n[{going}]\nALL: Hi")
  expect stage.follow(play.beats, 0).last() == :presumed
}

test "a role isn't doubled with those beside it because a direction shortens its name"
    with scenarios {
  input = """
    [Enter Ann and Brown]
    ANN: Not a word. [Exeunt]
    [Enter Mr Brown]
    MR. BROWN: At last I can speak.
    """
  with_tool(() => { expect not may_double(input, "ANN", "MR BROWN") })
}

test "a role isn't taken off by the exit of someone who is named after it" with scenarios {
  (role, direction) = each(("DUKE", "EXIT THE DUKE OF YORK"), ("JAMES", "Exit James' servant"))
  input = "[Enter {role}]\n{role}: Go.\n[{direction}]\n[Enter Di]\nDI: Here."
  with_tool(() => { expect not may_double(input, role, "DI") })
}
