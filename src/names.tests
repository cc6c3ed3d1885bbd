import server/scenarios { run_command }
import ./helpers { events_in }
import ./main { prints, with_tool }
import ./play { Play }

fn names_in(text: Str) -> Names { Names(layout.cut(text)) }

test "labels name the roles" {
  names = names_in("THE KING: a\nANN & MR. BOB: b\nALL: c\nKING'S VOICE: d\nVOICE OF ANN: e")
  expect names.roles == ["THE KING", "ANN", "MR BOB"]
  expect names.speakers("Mr Bob, King and KING") == [2, 0] and names.speakers("ALL").is_empty()
}

test "numbered roles make a group" {
  names =
    names_in("WITCHES: a\nFIRST WITCH: b\n2ND WITCH: c\nLADY #1: d\nWATCHMAN TWO: e\n1 BOY: f")
  expect names.roles.size == 5 and names.speakers("WITCHES") == [0, 1]
  expect names.speakers("Ladies, Watchmen, Boys") == [2, 3, 4]
  expect names.family(words.split("Witch")) == [0, 1]
}

test "a definition makes a group or a second name" {
  names = names_in("PUCK: a\nROBIN: b\n1 ELF: c\n[Puck = Robin]\n[ELFS = Puck, Moth and Robin]")
  expect names.roles == ["ROBIN", "1 ELF", "MOTH"]
  expect names.speakers("PUCK") == [0] and names.speakers("ELFS") == [0, 2]
}

test "a definition can't be empty, repeated or circular" {
  text = each("\n[A =]", "\n[= A]", "\n[A = A]", "[A = B]\n[A = C]", "[A = B]\n[B = A]")
  expect names_in(text) fails BadScript { line: 2, .. }
}

test "only a name before an equals sign makes a definition" {
  expect Play("ANN: Hi\n[Ann = Enter]").roles == ["ENTER"]
  expect events_in("[Enter Ann, who writes x = 2]") == [:entrance([0])]
}

test "an equals sign after a verb of entering or exiting changes nothing, in any case" {
  verb = each(
    "Enter Enters Entered Entering Re-enter Re-enters Re-entering Reenter Reenters Reentered".words()
        .list()
      + "Exit Exits Exited Exiting Exeunt".words().list()
  )
  form = each("~ = Cy", "~ Bob = Cy", "Bob ~ and Writes E = MC2", "Bob, _~_, X = Y = Z")
  direction = form.replace("~", verb)
  script = "ANN: Hi\n[{each(direction, direction.upper_ascii())}]\nBOB: Hi"
  expect Play(script) == Play(script.replace("=", ""))
}

test "a name that only looks like a verb of entering or exiting can be defined" {
  name = each("ENTERTAINERS", "CENTER", "CARPENTERS", "BREXIT", "THE RETURNED")
  expect events_in("[{name} = Ann, Bob]\n{name}: Hi") == [:speech([0, 1])]
}

test "an entrance in capitals isn't a definition because it has an equals sign" with scenarios {
  input = """
    [Enter ANN]
    ANN: Who can solve it?
    [BOB ENTERS AND WRITES E = MC2]
    ANN: Quite right.
    [Exeunt]
    [Enter BOB]
    BOB: It was easy.
    [Exit]
    """
  with_tool(() => {
    expect run_command("pairs - --gap 0", input: input) == prints("No two roles can be doubled.")
  })
}

test "how a voice's label is spelled doesn't change who is heard" {
  label =
    each("JAMES'S VOICE", "JAMES' VOICE", "JAMES’ VOICE", "VOICE OF JAMES", "THE VOICE OF JAMES")
  expect events_in("JAMES: Hi\n{label}: Hi") == [:speech([0]), :voice([0])]
}
