// Groups, in whole scripts: who goes off with one, and who is in it.
import server/scenarios { CommandResult, run_command }
import ./helpers { events_in, presence_at_end }
import ./main { may_double, prints, with_tool }
import ./play { Play }
import ./script { Beat }
import ./stage { Presence }

// Where each role is, once these directions have followed a heading. Ann is in no group.
fn after(known: Str, directions: Str) -> Map<Text, Presence> {
  presence_at_end("ANN: Hi\n{known}\nSCENE 2\n{directions}\nALL: Hi")
}

const two_guards = "FIRST GUARD: Hi\nSECOND GUARD: Hi"

// What makes each kind of group known, its name, and a way to speak of a member.
fn group_and_member() -> (Str, Str, Str) {
  each(
    (two_guards, "Guards", "the First Guard"),
    (two_guards, "Guards", "a guard"),
    ("FIRST GUARD: Hi", "Guards", "the First Guard"),
    ("[Enter First Guard and Second Guard]", "Guards", "Second Guard"),
    ("PALACE GUARD 1: Hi\nPALACE GUARD 2: Hi", "Palace Guards", "a Palace Guard"),
    ("[Enter Guards]", "Guards", "a Guard"),
    ("[LOVERS = Bob, Cy]", "Lovers", "Cy"),
    ("[LOVERS = Bob, Cy]", "Lovers", "a Lover"),
    ("[LOVERS = Bob, Cy] [Captain = Cy]", "Lovers", "the Captain"),
    ("[LOVERS = Bob, Cy] [FAMILY = Lovers, Di]", "Family", "the Lovers"),
  )
}

test "a group's exit takes none of it off, whatever else its sentence says of a member" {
  (known, group, member) = group_and_member()
  going = each("Exeunt the {group}", "the {group} go out", "Exit Ann with the {group}")
  sentence = each(
    "{going}, leaving {member} on watch",
    "{going}, {member} remaining",
    "{going} apart from {member}",
    "{going} without {member}",
    "{going} while {member} keeps watch",
    "{going}, and {member} stays",
    "{going}, waving to {member}",
    "{going}, {member}'s eyes on the door",
    "{going}, and {member} starts to leave",
    "{going}, and {member} returns to the fire",
    "{going} as Ann enters and greets {member}",
    "{member} keeps watch as {going}",
  )
  for name, place in after(known, "[Enter Ann and the {group}] [{sentence}]") {
    if name != "ANN" { expect place != :absent }
  }
}

test "a guard who is left on watch is still there" with scenarios {
  input = """
    [Enter First Guard and Second Guard]
    FIRST GUARD: All quiet.
    SECOND GUARD: Then I am off.
    [The Guards go out, leaving the First Guard on watch]
    [Enter Ann]
    ANN: Let me pass.
    [Exeunt]
    [Enter the Guards]
    SECOND GUARD: Still quiet.
    [The Guards go out]
    [Enter Ann]
    ANN: Gone at last.
    [Exeunt]
    """
  expected = """
    Line  Speaker       On stage
       2  FIRST GUARD   FIRST GUARD, SECOND GUARD
       3  SECOND GUARD  FIRST GUARD, SECOND GUARD
       6  ANN           FIRST GUARD?, SECOND GUARD?, ANN
       9  SECOND GUARD  FIRST GUARD, SECOND GUARD
      12  ANN           ANN
    """
  with_tool(() => {
    expect run_command("lines -", input: input) == prints(expected)
  })
}

test "a group's exit is unclear if a member is mentioned, unless as entering" with scenarios {
  input = """
    [LOVERS = Ann, Bob]
    [Enter First Guard and Second Guard]
    FIRST GUARD: All quiet.
    [Exeunt Guards, First Guard remaining]
    [Exeunt]
    [Enter First Guard and Second Guard]
    FIRST GUARD: All quiet.
    [Exeunt Guards, leaving a Guard on watch]
    [Exeunt]
    [Enter First Guard and Second Guard]
    FIRST GUARD: All quiet.
    [Exeunt the Guards apart from the First Guard]
    [Exeunt]
    [Enter First Guard and Second Guard]
    FIRST GUARD: All quiet.
    [The Guards go out while the First Guard keeps watch]
    [Exeunt]
    [Enter the Lovers]
    ANN: Good night.
    [The Lovers go out, leaving Ann]
    [Exeunt]
    [Enter the Lovers]
    BOB: Good night again.
    [Exeunt the Lovers, and Ann returns]
    [Exeunt]
    """
  expected = """
    line 4: FIRST GUARD, SECOND GUARD: unclear exit, counted as still present
    line 8: FIRST GUARD, SECOND GUARD: unclear exit, counted as still present
    line 12: FIRST GUARD, SECOND GUARD: unclear exit, counted as still present
    line 16: FIRST GUARD, SECOND GUARD: unclear exit, counted as still present
    line 20: ANN, BOB: unclear exit, counted as still present
    """
  with_tool(() => {
    expect run_command("check -", input: input)
      == CommandResult { ..prints(expected), exit_code: 1 }
  })
}

// Leaves out the beats that only show someone to be on stage.
fn moves_in(text: Str) -> List<Beat> {
  Play(text).beats.filter(beat => beat.event is not :business(_))
}

test "a group's exit that mentions a member is read as if it said except" {
  (known, group, member) = group_and_member()
  script = "{known}\nSCENE 2\n[Enter the {group}]\n[Exeunt the {group} ~ {member}]"
  expect moves_in(script.replace("~", each("without", "other than", ", leaving")))
    == moves_in(script.replace("~", "except"))
}

test "a group can go off with the speaker" {
  expect moves_in("{two_guards}\nANN: Come. [Exit with the Guards]").last()?.event
    == :exit([2, 0, 1])
}

test "a group's exit is clear if a member is only said to leave or enter, or in another sentence" {
  (known, group, member) =
    each((two_guards, "Guards", "First Guard"), ("[LOVERS = Bob, Cy]", "Lovers", "Bob"))
  rest = each(
    " and {member}",
    ", followed by {member}",
    ", and {member} exits",
    ", and {member} returns",
    ", and {member} comes back at once",
    ", {member} returning with a lamp",
    " as {member} enters",
    ", then enter {member}",
    "; {member} remains",
    ". {member} keeps watch",
    ", leaving Ann on watch",
  )
  places = after(known, "[Enter Ann and the {group}] [Exeunt the {group}{rest}]")
  expect places.get(if group == "Guards" { "SECOND GUARD" } else { "CY" }) == :absent
}

test "a member who comes on as the group goes off is left on stage" {
  sentence = each(
    "The Lovers go out as Bob enters",
    "Bob enters as the Lovers go out",
    "As Bob comes in, the Lovers leave",
    "Bob appears at the window while the Lovers go out",
  )
  places = after("[LOVERS = Bob, Cy]", "[Enter Cy] [{sentence}]")
  expect places.get("BOB") != :absent and places.get("CY") == :absent
}

test "mentioning a member only casts doubt on the exit of their own group" {
  known = "{two_guards}\n[LOVERS = Bob, Cy] [Captain = Ann]"
  going = "Exeunt Ann and the Lovers and the Guards through Bob's door, the Captain's hat falling"
  places = after(known, "[Enter Ann, the Lovers and the Guards] [{going}]")
  expect places.filter_map((name, place) => if place == :absent { none } else { some(name) })
    == ["BOB", "CY"]
}

test "a group that hadn't entered was on stage before its unclear exit" {
  play = Play("[LOVERS = Bob, Cy]\nANN: Hi [Exit]\n[The Lovers go out, leaving Bob]")
  for role in 0..play.roles.size { expect stage.follow(play.beats, role)[0] != :absent }
}

test "a group that leaves or stays without having entered was on stage" with scenarios {
  direction = each("Exeunt Lovers", "Exeunt Ann and the Lovers", "Exeunt all but the Lovers")
  input = "[LOVERS = Bob, Cy]\n[Enter Ann]\nANN: Go.\n[{direction}]"
  with_tool(() => {
    expect run_command("pairs - --gap 0", input: input) == prints("No two roles can be doubled.")
    expect run_command("check -", input: input).stdout
      == "line 4: BOB, CY: on stage without entering\n"
  })
}

test "a group that leaves is just its members who are there, if any are" with scenarios {
  between = each("] [", ". ")
  input = "[LORDS = Ann, Bob, Cy]\n[Enter Ann and Bob{between}Exeunt Lords]"
  with_tool(() => {
    expect run_command("check -", input: input) == prints("No warnings.")
  })
}

test "part of a group never takes all of it off, however the group came to be known" {
  group = each("[Enter Guards]", "1 GUARD: a\n2 GUARD: a\n3 GUARD: a", "[GUARDS = Bob, Cy, Di]")
  form = each("Exeunt ~", "~ go out", "Exit Ann with ~", "Exeunt Ann and ~")
  part = each("two Guards", "2 guards", "some Guards", "several Guards", "two of the Guards")
  play = Play("{group}\n[Enter Ann and the Guards]\n[{form.replace("~", part)}]\nALL: Hi")
  for role, name in play.roles {
    if name != "ANN" { expect stage.follow(play.beats, role).last() == :presumed }
  }
}

test "the whole of a silent crowd can leave" {
  crowd = each("Guards", "the Guards", "the two Guards")
  expect events_in("[Enter two Guards]\n[Exeunt {crowd}]").last() == :exit([0])
}

test "a crowd isn't doubled while some of it is still on stage" with scenarios {
  input = "[Enter Ann and four Guards]\nANN: Fetch Di.\n[Exeunt two Guards]\n[Enter Di]\nDI: Here."
  with_tool(() => { expect not may_double(input, "DI", "GUARDS") })
}

test "a numbered role is in its group, however it came to be known" {
  second = each(
    "SECOND GUARD: Hi",
    "THE SECOND GUARD: Hi",
    "[Enter a Second Guard]",
    "[SECOND GUARD = Bob]",
    "[WATCH = Second Guard]",
  )
  expect events_in("[Enter the Guards]\nFIRST GUARD: Hi\n{second}")[0] == :entrance([0, 1])
  expect events_in("[Enter a Guard]\nFIRST GUARD: Hi\n{second}")[0] is :possible_entrance(roles)
    and Set.of(roles) == Set.of([0, 1])
}

test "silent numbered roles make a group, or join the crowd of that name" {
  (numbered, crowd) = ("[Enter First Guard and Second Guard]", "[Enter Guards]")
  expect events_in("{numbered}\n{crowd}") == [:entrance([0, 1]), :entrance([0, 1])]
  expect events_in("{crowd}\n{numbered}") == [:entrance([0, 1, 2]), :entrance([1, 2])]
  expect events_in("{numbered}\n[Enter Second Guard]").last() == :entrance([1])
}

test "a group that's defined takes in no numbered role" {
  expect events_in("[GUARDS = Ann]\n[Enter Guards]\n[Enter First Guard]")[0] == :entrance([0])
}

// Checks that the group's name stands for just these two, wherever a group can be named.
fn check_group(group: Str, one: Str, other: Str) {
  labels = "{one}: Hi\n{other}: Hi".upper_ascii()

  // A name that starts with a digit is only learned from a label.
  known = if other[0].is_digit() { labels } else { each(labels, "[Enter {one} and {other}]") }
  play = Play("{known}\nSCENE 2\n[Enter the {group}]\n[Exeunt the {group}]")
  expect play.roles.size == 2 and play.names.roles_listed(group) == [0, 1]
  expect play.beats.last_items(2).map(beat => beat.event) == [:entrance([0, 1]), :exit([0, 1])]

  labeled = Play("{group.upper_ascii()}: Hi\n{labels}")
  expect labeled.roles.size == 2 and labeled.beats[0].event == :speech([0, 1])
}

test "every ordinal up to the twentieth puts a role in its group" {
  ordinals = """
    Second Third Fourth Fifth Sixth Seventh Eighth Ninth Tenth Eleventh Twelfth Thirteenth
    Fourteenth Fifteenth Sixteenth Seventeenth Eighteenth Nineteenth Twentieth 21st
    """
  check_group("Jurors", "First Juror", "{each(ordinals.words().list())} Juror")
}

test "a juror after the tenth is one of the Jurors" with scenarios {
  input = """
    [Enter Tenth Juror, Eleventh Juror and Twentieth Juror]
    TENTH JUROR: Guilty.
    ELEVENTH JUROR: Not guilty.
    TWENTIETH JUROR: Undecided.
    [Exeunt]
    [Enter Judge and the Jurors]
    JUDGE: Sit down.
    [Exeunt]
    """
  expected = """
    1 actor can play 1 role, with a changing gap of 0 words.

    Actor  Roles
        1  JUDGE

    Cut: TENTH JUROR, ELEVENTH JUROR, TWENTIETH JUROR
    """
  with_tool(() => {
    expect run_command("cast - --gap 0 --cut Jurors", input: input) == prints(expected)
  })
}

test "a noun with s or es added names its group, however it ends" {
  stem = each("Zor", "Palace Zor")
  ending = each("a b ch d e f fe g h ife ild l man n o ouse p s sh t x y ay z".words().list())
  noun = "{stem}{ending}"
  check_group("{noun}{each("s", "es")}", "First {noun}", "Second {noun}")
}

fn noun_and_plural() -> (Str, Str) {
  each(
    ("Roman", "Romans"),
    ("Monarch", "Monarchs"),
    ("Hero", "Heroes"),
    ("Witch", "Witches"),
    ("Watchman", "Watchmen"),
    ("Child", "Children"),
    ("Lady", "Ladies"),
    ("Elf", "Elves"),
    ("Dwarf", "Dwarves"),
    ("Thief", "Thieves"),
    ("Fishwife", "Fishwives"),
    ("Knife", "Knives"),
    ("Mouse", "Mice"),
    ("Field Mouse", "Field Mice"),
    ("Man-at-Arms", "Men-at-Arms"),
    ("Lady-in-Waiting", "Ladies-in-Waiting"),
    ("Passer-by", "Passers-by"),
    ("Maid of Honor", "Maids of Honor"),
    ("Wolf of Rome", "Wolves of Rome"),
  )
}

test "a noun's plural names its group, however its roles are numbered" {
  (noun, plural) = noun_and_plural()
  (one, other) = each(
    ("First {noun}", "Second {noun}"),
    ("1st {noun}", "2nd {noun}"),
    ("{noun} 1", "{noun} Two"),
  )
  check_group(plural, one, other)
}

test "numbered roles come on with their group, whatever its plural is" with scenarios {
  input = """
    [Enter First Roman and Second Roman]
    FIRST ROMAN: Here.
    [Exeunt]
    [Enter Ann and the Romans]
    ANN: Come along.
    [Exeunt]
    [Enter First Hero and Second Hero]
    FIRST HERO: Here.
    [Exeunt]
    [Enter Ann and the Heroes]
    ANN: Come along.
    [Exeunt]
    [Enter First Elf and Second Elf]
    FIRST ELF: Here.
    [Exeunt]
    [Enter Ann and the Elves]
    ANN: Come along.
    [Exeunt]
    [Enter First Mouse and Second Mouse]
    FIRST MOUSE: Here.
    [Exeunt]
    [Enter Ann and the Mice]
    ANN: Come along.
    [Exeunt]
    [Enter First Man-at-Arms and Second Man-at-Arms]
    FIRST MAN-AT-ARMS: Here.
    [Exeunt]
    [Enter Ann and the Men-at-Arms]
    ANN: Come along.
    [Exeunt]
    [Enter First Maid of Honor and Second Maid of Honor]
    FIRST MAID OF HONOR: Here.
    [Exeunt]
    [Enter Ann and the Maids of Honor]
    ANN: Come along.
    [Exeunt]
    """
  expected = """
    Line  Speaker              On stage
       2  FIRST ROMAN          FIRST ROMAN, SECOND ROMAN
       5  ANN                  FIRST ROMAN, ANN, SECOND ROMAN
       8  FIRST HERO           FIRST HERO, SECOND HERO
      11  ANN                  ANN, FIRST HERO, SECOND HERO
      14  FIRST ELF            FIRST ELF, SECOND ELF
      17  ANN                  ANN, FIRST ELF, SECOND ELF
      20  FIRST MOUSE          FIRST MOUSE, SECOND MOUSE
      23  ANN                  ANN, FIRST MOUSE, SECOND MOUSE
      26  FIRST MAN-AT-ARMS    FIRST MAN-AT-ARMS, SECOND MAN-AT-ARMS
      29  ANN                  ANN, FIRST MAN-AT-ARMS, SECOND MAN-AT-ARMS
      32  FIRST MAID OF HONOR  FIRST MAID OF HONOR, SECOND MAID OF HONOR
      35  ANN                  ANN, FIRST MAID OF HONOR, SECOND MAID OF HONOR
    """
  with_tool(() => {
    expect run_command("lines -", input: input) == prints(expected)
  })
}

test "a noun may be any member of the group that's defined as its plural" {
  (noun, plural) = noun_and_plural()
  play = Play("[{plural} = Bob, Cy]\n[Enter a {noun}]")
  expect play.roles == ["BOB", "CY"] and play.beats[0].event == :possible_entrance([0, 1])
}

test "a defined name isn't taken for the plural of a word that it only starts with" {
  (name, word) = each(("JAMES", "Jam"), ("FATES", "Fat"), ("PRINCESS", "Princes"))
  expect Play("[{name} = Bob]\n[Enter the {word}]").roles.size == 2
}

test "a group has to be defined if its plural or its numbers aren't recognized" {
  (group, one, other) = each(
    ("Geese", "First Goose", "Second Goose"),
    ("Jurors", "Twenty-First Juror", "Juror Thirteen"),
  )
  script = "[Enter {one} and {other}]\n[Exeunt]\n[Enter the {group}]"
  expect Play(script).roles.size == 3
  expect Play("[{group} = {one}, {other}]\n{script}").beats.last()?.event == :entrance([0, 1])
}
