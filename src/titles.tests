// Headings, and whom their words put on stage.
import server/scenarios { CommandResult, run_command }
import ./main { may_double, prints, with_tool }
import ./play { Play }
import ./script { Role }
import ./stage
import ./warnings { Problem }

test "a scene after the twelfth has a heading too" with scenarios {
  input = "[Enter Ann]\nANN: Hi. [Exit]\nSCENE THIRTEEN: A wood\n[Enter Bob]\nBOB: Hi."
  with_tool(() => {
    expect run_command("check -", input: input) == prints("No warnings.")
  })
}

test "someone whom only a heading puts on stage is present" with scenarios {
  input = """
    SCENE 1
    [Enter CY]
    CY: Good night.
    [Exit]
    SCENE 2. The kitchen. Cy is asleep.
    [Enter ANN]
    ANN: Look at him.
    [Exeunt]
    """
  present = """
    Line  Speaker  On stage
       1  --       SCENE 1
       3  CY       CY
       5  --       SCENE 2. The kitchen. Cy is asleep.
       7  ANN      CY, ANN
    """
  with_tool(() => {
    expect run_command("lines -", input: input) == prints(present)
    expect not may_double(input, "CY", "ANN")
  })
}

test "a heading only gets a warning about those whom it counts as present" with scenarios {
  input = """
    SCENE 1. A wood. Enter Cy and Ann.
    CY: Good night.
    ANN: Good night.
    [Exeunt]
    SCENE 2. Cy's house
    [Enter ANN]
    ANN: He is out.
    [Exit]
    SCENE 3. The kitchen. Cy is asleep.
    [Enter ANN]
    ANN: Look at him.
    [Exeunt]
    SCENE 4: The Return
    [Enter ANN]
    ANN: Home again.
    [Exit]
    """
  with_tool(() => {
    expect run_command("check -", input: input)
      == CommandResult { ..prints("line 9: CY: on stage without entering"), exit_code: 1 }
  })
}

test "a heading brings on a known role, and makes no new one" with scenarios {
  input = """
    SCENE 1. The Queen enters the city
    [Enter BOB]
    BOB: Here she comes.
    [Exit]
    SCENE 2. A wood. Enter Bob.
    [Enter ANN]
    ANN: Somebody is here.
    [Exeunt]
    """
  company = """
    2 actors can play 2 roles, with a changing gap of 0 words.

    Actor  Roles
        1  BOB
        2  ANN
    """
  with_tool(() => {
    expect run_command("cast - --gap 0", input: input) == prints(company)
  })
}

const title_words = """
  . . . , Enter Enter enters Exit Exeunt leaves returns Return remains sleeps calls offstage all but
  and with as to the a two he others Ann Cy Cy's Lovers Lord Lords Brown Queen Servant house
  """

type Title = List<u8> where it.size <= 60

// ANN, CY, MR BROWN and two lords are known by the time of the heading.
fn opened_by(heading: Str) -> Play {
  Play("ANN: a\nCY: a\nMR BROWN: a\n1 LORD: a\n2 LORD: a\n[LOVERS = Ann, Cy]\n{heading}\nALL: a")
}

// Whether the role is needed during the heading's line, where it is after it, and its warnings.
fn effect_on(play: Play, role: Role) -> (Bool, stage.Presence?, List<Problem>) {
  presence = stage.follow(play.beats, role)
  start = play.beats.find_where(beat => beat.event is :new_scene) else panic("it has a heading")
  problems = warnings.for_role(play.beats, role).map(warning => warning.problem)
  (presence[start..].any(each => each != :absent), presence.last(), problems)
}

test "a heading does to a known role what it would in brackets, and nothing else" (picks: Title) {
  choices = title_words.words().list()
  heading = "SCENE 2. {picks.map(pick => choices[Int(pick) % choices.size]).join(" ")}"
  (untitled, bare, bracketed) = (opened_by("SCENE 2"), opened_by(heading), opened_by("[{heading}]"))
  expect bare.roles == untitled.roles and bare.remarks.is_empty()
  for role in 0..bare.roles.size {
    (is_needed, after, problems) = effect_on(bracketed, role)
    expect effect_on(bare, role)
      == (is_needed, after, problems.filter(problem => problem != :named_while_off))
  }
}

test "a heading that counts nobody is as if it had no title" {
  title =
    each("Cy's house", "The Return", "The Queen enters", "The Queen leaves", "A letter to Ann")
  expect opened_by("SCENE 2. {title}").beats == opened_by("SCENE 2").beats
}

test "a new name in a heading is known before its entrance, as it is in brackets" {
  heading = "SCENE 2. Exit Ann Lovers Enter Ann Lovers"
  expect effect_on(opened_by(heading), 0) == effect_on(opened_by("[{heading}]"), 0)
}
