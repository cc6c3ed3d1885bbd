// Which new names in an entrance are silent roles, and which are props or places.
import server/scenarios { run_command }
import ./directions { ann, events_of, newcomer }
import ./helpers { events_in, present_after }
import ./main { prints, with_tool }
import ./play { Play }

test "a newcomer is a silent role, but a place isn't" {
  expect events_of(each("Enter a servant", "A Servant enters")) == [:entrance([newcomer])]
  expect events_of(each("Ann enters the Kitchen", "Ann knocks and enters")) == [:entrance([ann])]
}

test "silent roles are found wherever they enter" {
  expect Play("[Enter Ann, reading, and Bob]").roles == ["ANN", "BOB"]
  expect events_in("[Enter Ann dragging Bob]\n[Enter Bob]")
    == [:entrance([0]), :possible_entrance([1]), :entrance([1])]
}

test "an adjective in front of a silent role never makes anyone absent" {
  form =
    each("Enter ~", "Enter Cy and ~", "Cy enters with ~", "Enter Cy, followed by ~", "~ enters")
  who = each("a ~Servant", "the ~Nurse", "two ~Soldiers", "her ~Maid", "a ~Lady Doctor")
  short = present_after(form.replace("~", who.replace("~", "")))
  expect present_after(form.replace("~", who.replace("~", "tall "))).has_all(short)
}

test "a silent role with a word to describe it is cast" with scenarios {
  input = "[Bob enters with an old Servant]\nBOB: Sit down."
  with_tool(() => {
    expect run_command("cast -", input: input).stdout.contains("SERVANT")
  })
}

test "a capital near a verb of coming isn't always a new role" {
  direction = each(
    "The Door opens and someone enters",
    "THE MAID OPENS THE DOOR AND ENTERS",
    "Smoke appears under the door",
    "A smile appears on her face",
  )
  expect Play("ANN: Hi\n[{direction}]").roles == ["ANN"]
}

// This has its words from the limits in README.md.
test "the cast has no uncounted extra and no adverb, once a direction is reworded" {
  (direction, count) = each(
    ("Enter three Guards", 2),
    ("Enter First Guard, Second Guard and Third Guard", 4),
    ("Enter Bob Sheepishly", 3),
    ("Enter Bob sheepishly", 2),
  )
  expect Play("[{direction}]\nFIRST GUARD: Hi\nBOB: Hi").roles.size == count
}

// Each prop is a plain word in lower case, so only BOB and CY are people.
test "what someone comes on with is never a role, and the people with them are" {
  things = each(
    "a tray",
    "two cups",
    "some wine, a tray and a candle",
    "a silver tray and a candle",
    "his hat, a stick, and another bag",
  )
  direction = each(
    "Enter Bob with {things}",
    "Enter, with {things}, Bob",
    "Bob enters with {things}",
    "Bob rushes in, with {things}",
    "Bob enters slowly with {things}",
    "Bob enters, followed by Cy with {things}",
    "Bob enters with Cy and {things}",
    "Bob enters with {things} and Cy",
    "He returns with {things}",
    "Bob with {things} enters",
    "Bob, with {things}, enters",
    "Bob enters with {things} and Cy enters",
    "Bob enters with {things}, then Cy enters",
    "Bob enters carrying {things} and Cy enters",
    "Enter Bob with {things} brought in",
    "Bob goes out and comes back with {things}",
  )
  play = Play("[{direction}]\nBOB: Hi\nCY: Hi")
  expect play.roles == ["BOB", "CY"]

  is_cy_on = play.beats.any(
    beat => beat.event is :entrance(roles) | :possible_entrance(roles) and roles.has(1)
  )
  expect is_cy_on == direction.contains("Cy")
}

test "a known role or a name with a capital is found among props" {
  entrance = each("Enter Bob", "Bob enters")
  expect events_in("[{entrance} with a servant]\nBOB: Hi\nSERVANT: Hi")[0] == :entrance([0, 1])
  expect Play("[{entrance} with a tray and a Servant]").roles == ["BOB", "SERVANT"]
  expect events_in("[Bob enters with a tray and Cy]\nBOB: Hi\nCY: Hi")[0] == :entrance([0, 1])
}

test "a plain noun that isn't carried is still a person" {
  direction = each(
    "Bob enters, followed by a servant with a tray",
    "Enter Bob. Enter a servant with a tray.",
    "Bob enters with a tray and a servant enters",
    "Bob enters with a tray as a servant enters",
    "Enter Bob. Bob plays with a doll, and a servant enters.",
  )
  expect Play("[{direction}]").roles == ["BOB", "SERVANT"]
}

test "leaving with a prop is a clear exit" {
  expect events_in("[Bob enters with a tray]\n[Bob exits with a tray]")
    == [:entrance([0]), :business([0]), :exit([0])]
}

test "props aren't cast" with scenarios {
  input = """
    [Enter ANN]
    ANN: Where is my tea?
    [Bob enters with a tray.]
    BOB: Here, madam.
    [Cy comes in with a letter and a candle.]
    CY: And your post.
    [Exeunt]
    """
  company = """
    3 actors can play 3 roles, with a changing gap of 300 words.

    Actor  Roles
        1  ANN
        2  BOB
        3  CY
    """
  with_servant = input
    .replace("with a tray", "with a Servant and a tray")
    .replace("comes in with a letter and a candle", "enters with two cups")
  present = """
    Line  Speaker  On stage
       2  ANN      ANN
       4  BOB      ANN, BOB, SERVANT
       6  CY       ANN, BOB, CY, SERVANT
    """
  with_tool(() => {
    expect run_command("cast -", input: input) == prints(company)
    expect run_command("lines -", input: with_servant) == prints(present)
  })
}
