// Groups, in whole scripts: who is in one, and who goes off with it.
import ./helpers { presence_at_end }
import ./play { Play }
import ./script { Beat }
import ./stage { Presence }

// Where each role is, once these directions have followed a heading. Ann is in no group.
fn after(known: Str, directions: Str) -> Map<Text, Presence> {
  presence_at_end("ANN: Hi\n{known}\nSCENE 2\n{directions}\nALL: Hi")
}

const two_guards = "FIRST GUARD: Hi\nSECOND GUARD: Hi"

// What makes each kind of group known, its name, and a way to speak of a member.
fn group_and_member() -> (Str, Str, Str) {
  each(
    (two_guards, "Guards", "the First Guard"),
    (two_guards, "Guards", "a guard"),
    ("FIRST GUARD: Hi", "Guards", "the First Guard"),
    ("[Enter First Guard and Second Guard]", "Guards", "Second Guard"),
    ("PALACE GUARD 1: Hi\nPALACE GUARD 2: Hi", "Palace Guards", "a Palace Guard"),
    ("[Enter Guards]", "Guards", "a Guard"),
    ("[LOVERS = Bob, Cy]", "Lovers", "Cy"),
    ("[LOVERS = Bob, Cy]", "Lovers", "a Lover"),
    ("[LOVERS = Bob, Cy] [Captain = Cy]", "Lovers", "the Captain"),
    ("[LOVERS = Bob, Cy] [FAMILY = Lovers, Di]", "Family", "the Lovers"),
  )
}

test "a group's exit takes none of it off, whatever else its sentence says of a member" {
  (known, group, member) = group_and_member()
  going = each("Exeunt the {group}", "the {group} go out", "Exit Ann with the {group}")
  sentence = each(
    "{going}, leaving {member} on watch",
    "{going}, {member} remaining",
    "{going} apart from {member}",
    "{going} without {member}",
    "{going} while {member} keeps watch",
    "{going}, and {member} stays",
    "{going}, waving to {member}",
    "{going}, {member}'s eyes on the door",
    "{going}, and {member} starts to leave",
    "{going}, and {member} returns to the fire",
    "{going} as Ann enters and greets {member}",
    "{member} keeps watch as {going}",
  )
  for name, place in after(known, "[Enter Ann and the {group}] [{sentence}]") {
    if name != "ANN" { expect place != :absent }
  }
}

// Leaves out the beats that only show someone to be on stage.
fn moves_in(text: Str) -> List<Beat> {
  Play(text).beats.filter(beat => beat.event is not :business(_))
}

test "such an exit is read as one with except is" {
  (known, group, member) = group_and_member()
  script = "{known}\nSCENE 2\n[Enter the {group}]\n[Exeunt the {group} ~ {member}]"
  expect moves_in(script.replace("~", each("without", "other than", ", leaving")))
    == moves_in(script.replace("~", "except"))
}

test "a group can go off with the speaker" {
  expect moves_in("{two_guards}\nANN: Come. [Exit with the Guards]").last()?.event
    == :exit([2, 0, 1])
}

test "a group's exit is clear if a member is only said to leave or enter, or in another sentence" {
  (known, group, member) =
    each((two_guards, "Guards", "First Guard"), ("[LOVERS = Bob, Cy]", "Lovers", "Bob"))
  rest = each(
    " and {member}",
    ", followed by {member}",
    ", and {member} exits",
    ", and {member} returns",
    ", and {member} comes back at once",
    ", {member} returning with a lamp",
    " as {member} enters",
    ", then enter {member}",
    "; {member} remains",
    ". {member} keeps watch",
    ", leaving Ann on watch",
  )
  places = after(known, "[Enter Ann and the {group}] [Exeunt the {group}{rest}]")
  expect places.get(if group == "Guards" { "SECOND GUARD" } else { "CY" }) == :absent
}

test "a member who comes on as the group goes off is left on stage" {
  sentence = each(
    "The Lovers go out as Bob enters",
    "Bob enters as the Lovers go out",
    "As Bob comes in, the Lovers leave",
    "Bob appears at the window while the Lovers go out",
  )
  places = after("[LOVERS = Bob, Cy]", "[Enter Cy] [{sentence}]")
  expect places.get("BOB") != :absent and places.get("CY") == :absent
}

test "only the exit of that member's group is in doubt" {
  known = "{two_guards}\n[LOVERS = Bob, Cy] [Captain = Ann]"
  going = "Exeunt Ann and the Lovers and the Guards through Bob's door, the Captain's hat falling"
  places = after(known, "[Enter Ann, the Lovers and the Guards] [{going}]")
  expect places.filter_map((name, place) => if place == :absent { none } else { some(name) })
    == ["BOB", "CY"]
}

test "a group that hadn't entered was there before an unclear exit too" {
  play = Play("[LOVERS = Bob, Cy]\nANN: Hi [Exit]\n[The Lovers go out, leaving Bob]")
  for role in 0..play.roles.size { expect stage.follow(play.beats, role)[0] != :absent }
}

// Checks that the group's name stands for just these two, wherever a group can be named.
fn check_group(group: Str, one: Str, other: Str) {
  labels = "{one}: Hi\n{other}: Hi".upper_ascii()

  // A name that starts with a digit is only learned from a label.
  known = if other[0].is_digit() { labels } else { each(labels, "[Enter {one} and {other}]") }
  play = Play("{known}\nSCENE 2\n[Enter the {group}]\n[Exeunt the {group}]")
  expect play.roles.size == 2 and play.names.roles_listed(group) == [0, 1]
  expect play.beats.last_items(2).map(beat => beat.event) == [:entrance([0, 1]), :exit([0, 1])]

  labeled = Play("{group.upper_ascii()}: Hi\n{labels}")
  expect labeled.roles.size == 2 and labeled.beats[0].event == :speech([0, 1])
}

test "every ordinal up to the twentieth puts a role in its group" {
  ordinals = """
    Second Third Fourth Fifth Sixth Seventh Eighth Ninth Tenth Eleventh Twelfth Thirteenth
    Fourteenth Fifteenth Sixteenth Seventeenth Eighteenth Nineteenth Twentieth 21st
    """
  check_group("Jurors", "First Juror", "{each(ordinals.words().list())} Juror")
}

test "a noun with s or es added names its group, however it ends" {
  stem = each("Zor", "Palace Zor")
  ending = each("a b ch d e f fe g h ife ild l man n o ouse p s sh t x y ay z".words().list())
  noun = "{stem}{ending}"
  check_group("{noun}{each("s", "es")}", "First {noun}", "Second {noun}")
}

fn noun_and_plural() -> (Str, Str) {
  each(
    ("Roman", "Romans"),
    ("Monarch", "Monarchs"),
    ("Hero", "Heroes"),
    ("Witch", "Witches"),
    ("Watchman", "Watchmen"),
    ("Child", "Children"),
    ("Lady", "Ladies"),
    ("Elf", "Elves"),
    ("Dwarf", "Dwarves"),
    ("Thief", "Thieves"),
    ("Fishwife", "Fishwives"),
    ("Knife", "Knives"),
    ("Mouse", "Mice"),
    ("Field Mouse", "Field Mice"),
    ("Man-at-Arms", "Men-at-Arms"),
    ("Lady-in-Waiting", "Ladies-in-Waiting"),
    ("Passer-by", "Passers-by"),
    ("Maid of Honor", "Maids of Honor"),
    ("Wolf of Rome", "Wolves of Rome"),
  )
}

test "a noun's plural names its group, however its roles are numbered" {
  (noun, plural) = noun_and_plural()
  (one, other) = each(
    ("First {noun}", "Second {noun}"),
    ("1st {noun}", "2nd {noun}"),
    ("{noun} 1", "{noun} Two"),
  )
  check_group(plural, one, other)
}

test "a noun may be any member of the group that's defined as its plural" {
  (noun, plural) = noun_and_plural()
  play = Play("[{plural} = Bob, Cy]\n[Enter a {noun}]")
  expect play.roles == ["BOB", "CY"] and play.beats[0].event == :possible_entrance([0, 1])
}

test "a defined name isn't taken for the plural of a word that it only starts with" {
  (name, word) = each(("JAMES", "Jam"), ("FATES", "Fat"), ("PRINCESS", "Princes"))
  expect Play("[{name} = Bob]\n[Enter the {word}]").roles.size == 2
}

test "any other group has to be defined" {
  (group, one, other) = each(
    ("Geese", "First Goose", "Second Goose"),
    ("Jurors", "Twenty-First Juror", "Juror Thirteen"),
  )
  script = "[Enter {one} and {other}]\n[Exeunt]\n[Enter the {group}]"
  expect Play(script).roles.size == 3
  expect Play("[{group} = {one}, {other}]\n{script}").beats.last()?.event == :entrance([0, 1])
}
