import ./play { Play }

const ann = 0
const bob = 1
const queen = 2
const mr_brown = 3

fn members_in(text: Str) -> List<Member> {
  source = "[LOVERS = Bob, Ann] [Her Majesty = Queen]\nANN: a\nBOB: b\nTHE QUEEN: c\nMR. BROWN: d"
  read(text, Play(source).names)
}

test "each line is an actor, with any conditions" {
  text =
    "# Spring tour\n\nPriya: plays Queen; at most 1\n  #Al\n Sam  Lee :never Bob; only Ann\nKim"
  ending = each("\n", "\r\n", "\r")
  expect members_in(each("", "\u{feff}") + text.replace("\n", ending)) == [
    Member { name: "Priya", line: 3, plays: [queen], at_most: 1 },
    Member { name: "Sam  Lee", line: 5, only: [ann], barred: [bob] },
    Member { name: "Kim", line: 6 },
  ]
}

test "conditions may be in any case, and have any spacing" {
  condition = each("at most 12", "AT MOST 12", "\tAt \u{a0}Most\t012 ")
  expect members_in("Tom:{condition}")[0].at_most == 12
}

test "a limit may be as large as it likes" {
  expect members_in("Tom: at most {"9".repeat(30)}")[0].at_most is some(limit) and limit > 1 << 48
}

test "a role may be given by a second name or a group, and counts once" {
  (list, roles) = each(
    ("THE QUEEN", [queen][..]),
    ("queen, her  majesty", [queen][..]),
    ("Mr. Brown,Ann", [ann, mr_brown][..]),
    ("the Lovers, Bob", [ann, bob][..]),
  )
  expect members_in("Tom: plays {list}")[0].plays == roles
}

test "a name that roles prints means just that role, even if a group has it too" {
  parsed = Play("[Enter Guards] [Enter First Guard, James' Man and Işık]\n1 LORD: a\n2 LORD: b")
  expect parsed.roles.has("GUARDS") and parsed.roles.has("IŞIK")
  for role, name in parsed.roles {
    expect read("Tom: plays {name}", parsed.names)[0].plays == [role]
  }

  expect read("Tom: never Lords", parsed.names)[0].barred == [0, 1]
}

test "a line that can't be understood is refused" {
  expected = "expected plays, only, never or at most"
  (line, reason) = each(
    ("Tom: only Ann, Butler", "the script has no role Butler"),
    ("Tom: never Ann and Bob", "the script has no role Ann and Bob"),
    ("Tom: plays Brown", "the script has no role Brown"),
    ("Tom: plays Ann,", "a comma needs a role on each side"),
    ("Tom: likes Ann", "unknown condition \"likes Ann\": {expected}"),
    ("Tom: playsAnn", "unknown condition \"playsAnn\": {expected}"),
    ("Tom: at least 2", "unknown condition \"at least 2\": {expected}"),
    ("Tom:", "a condition is empty"),
    ("Tom: plays Ann;", "a condition is empty"),
    ("Tom: only", "\"only\" is empty"),
    ("Tom: at most", "\"at most\" is empty"),
    ("Tom: at most 0", "\"at most\" needs a number that's 1 or more, not 0"),
    ("Tom: at most -1", "\"at most\" needs a number that's 1 or more, not -1"),
    ("Tom: at most 2 roles", "\"at most\" needs a number that's 1 or more, not 2 roles"),
    ("Tom: never Ann; only Bob; NEVER Ann", "\"never\" is given twice"),
    ("Tom: at most 1; at most 2", "\"at most\" is given twice"),
    (" : plays Ann", "the actor's name is empty"),
    ("+1", "a name can't start with \"+\", which marks a new actor"),
    ("RENÉE : at most 1", "RENÉE is already on line 1"),
  )
  expect members_in("Renée\n\n{line}") fails BadCompany { line: 3, reason: given }
    and given == reason
}

test "a name with a sign of a condition in it is refused" {
  (name, sign) = each(
    ("Tom plays Bob", "plays"),
    ("Tom ONLY Bob", "only"),
    ("Tom (Never Bob)", "never"),
    ("Tom,never Bob", "never"),
    ("Tom At \u{a0}most\t2", "at most"),
    ("plays Bob", "plays"),
    ("Tom plays", "plays"),
    ("Only", "only"),
    ("Tom; Kim", ";"),
  )
  expect members_in("Al\n{name}{each("", ": at most 1")}") fails BadCompany { line: 2, reason }
    and reason == "a name can't contain \"{sign}\": a colon may be missing"
}

test "a name may have a condition's keyword inside a longer word" {
  name = each("Al Playsted", "Connonly", "Neveró", "Jo Never-Smith", "Pat Most", "At Mostyn", "At")
  expect members_in("{name}{each("", ": plays Ann; at most 1")}")[0].name == name
}
