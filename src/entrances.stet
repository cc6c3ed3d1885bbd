// Entrances. Whoever a plain form would bring on is still counted when it has more words, though
// perhaps only as presumed.
part of directions

fn add_entrance(edit events: List<Event>, edit names: Names, clause: Clause) {
  var parties = subject_without_props(subject_of(names, clause).parties, clause)
  following = people.read_following(names, clause.after)

  // In "He enters, Ann watching", the name that follows isn't the subject.
  is_aside =
    clause.after.first()?.text is some("," | "and") and not is_all_manner(names, clause.before)
  is_unnamed =
    parties.is_empty() and (clause.has_company() or following.parties.is_empty() or is_aside)
  if parties.is_empty() or clause.has_company() {
    parties.extend(following.parties + people.later_strangers(names, following.rest))
  }

  var certain = known_roles(parties), possible = List<Role>()
  for party in parties {
    match party {
      :known(_) => {}
      :some_of(roles) => possible.extend(roles)
      :stranger(name) => certain.extend(names.add_silent(name, people.named_in(names, name).all()))
    }
  }

  add_newcomers(edit names, clause, is_unnamed and not is_aside)
  tokens = clause.before + clause.after
  named = people.named_in(names, tokens)
  possible.extend(names.namesakes_of(certain + named.seen))
  if is_unnamed and tokens.any(is_everyone) { possible = script.all_roles(names.roles.size) }
  add(edit events, :entrance(certain))
  add(edit events, :possible_entrance(possible))
  add_named_in_passing(edit events, named, certain + possible)
  if is_unnamed or has_unnamed_company(clause.after) { events.push(:unnamed_entrance) }
}

// Adds the silent roles that other words have parted from the verb, as in "Ann enters at once with
// a Servant". From then on they're found like any other name.
fn add_newcomers(edit names: Names, clause: Clause, lacks_subject: Bool) {
  after = clause.after
  company = after[after.find_where(token => token.key is "with" | "followed") else after.size..]
  var parties =
    people.read_following(names, company).parties + people.later_strangers(names, company)
  if lacks_subject { parties.extend(new_subjects(names, clause)) }
  for party in parties {
    if party is :stranger(name) {
      _ = names.add_silent(name, people.named_in(names, name).all())
    }
  }
}

// As in "Ann returns with him" or "Enter Ann and the others".
fn has_unnamed_company(after: [Token]) -> Bool {
  tokens = after.filter(token => token.key is not "the" | "all")
  for at, token in tokens {
    if token.key is not "with" | "by" | "and" { continue }
    [who, ..] = tokens[at + 1..] else continue
    next = tokens.get(at + 2)
    stands_alone = next?.key is none | some("," | "and" | "in" | "with" | "else")
      or (next is some(word) and (people.is_manner(word) or word.key.ends_with("ing")))
    if who.key == "her" and next?.key is none | some("," | "and" | "in") { return true }
    if who.key is not "him" | "them" | "others" | "rest" | "everyone" | "everybody" { continue }

    // Nobody else comes on in "Ann enters and the others rise".
    if token.key != "and" or stands_alone { return true }
  }

  false
}

const circumstances = words.set("""
  room stage way same next following moment instant later time worse sound
  """)

// As in "returns the book" or "goes back to her chair", but not "returns the next day".
fn has_object_or_goal(clause: Clause) -> Bool {
  if clause.after.first_items(4).any(token => circumstances.has(token.key)) { return false }
  verb = clause.verb[0].key
  match clause.after.first_items(2).map(token => token.key[..]) {
    ["to", "the" | "his" | "her" | "their" | "be"] => {
      verb is "return" | "returns" | "appear" | "appears" or clause.verb.last()?.key == "back"
    }
    ["to", _] => verb is "go" | "goes"
    ["the" | "his" | "her" | "their" | "it" | "them", ..] => verb is "return" | "returns"
    else => false
  }
}

// Whether a doubtful verb would be an entrance, if fewer words came after it.
fn reads_like_entrance(names: Names, clause: Clause) -> Bool {
  if clause.verb[0].key.ends_with("ing") or has_object_or_goal(clause) { return false }
  if clause.before.last() is some(last) and is_main_sound(last) { return false }

  // "She comes on" is an entrance, but "Lights come on" isn't.
  clause.verb.size == 1
    or clause.verb.last()?.key is some("in" | "back" | "onstage")
    or clause.before.any(is_anyone)
    or not people.named_in(names, clause.before).seen.is_empty()
}

fn has_verb_of_coming(clause: Clause) -> Bool {
  clause.movement == :comes or (clause.movement == :may_come and not clause.is_participle())
}

// As in "Bob staggers in singing", but not "Bob calls in" or "Bob goes on singing".
fn comes_on(names: Names, tokens: [Token]) -> Bool {
  for clause in clauses.split(tokens) {
    if has_verb_of_coming(clause) and not people.named_in(names, clause.before).seen.is_empty() {
      return true
    }
  }

  lead = leading_list(names, tokens)
  if lead.parties.is_empty() { return false }
  for at, token in lead.rest {
    if is_main_sound(token) { return false }
    if token.key is "go" | "goes" | "keep" | "keeps" | "join" | "joins" | "is" | "are" { continue }
    if lead.rest.get(at + 1)?.key is some("in" | "on" | "onto" | "into" | "onstage") { return true }
  }

  false
}

// Whether the events leave the role off the stage, even if they name it.
fn puts_off(events: [Event], role: Role) -> Bool {
  events.any(event => match event {
    :exit(roles) | :voice(roles) => roles.has(role)
    :exit_all_but(roles) => not roles.has(role)
    else => false
  })
}

// Adds a clause such as "She comes in carrying a lamp". The names in it are counted by the other
// clause that has its words, so this only adds whoever that would miss.
fn add_doubtful_entrance(edit events: List<Event>, edit names: Names, clause: Clause) {
  is_entrance = reads_like_entrance(names, clause)
  if not is_entrance and not may_undo_exit(events, clause) { return }
  if is_entrance { add_newcomers(edit names, clause, true) }

  subject = plain_subject(names, clause)
  roles =
    subject.flat_map(party => if party is :known(group) | :some_of(group) { group } else { [] })
  possible = if subject.is_empty() and last_phrase(clause.before).any(is_everyone) {
    script.all_roles(names.roles.size)
  } else {
    named = people.named_in(names, clause.before + clause.after).seen
    roles.filter(role => puts_off(events, role)) + names.namesakes_of(roles + named)
  }

  add(edit events, :possible_entrance(possible))

  // In "Ann looks at Bob and appears worried", the verb can only be about those who are named.
  own = last_phrase(without_adverbs(clause.before))
  about: [Token] = if words.phrase_key(own) is "" | "who" { clause.earlier } else { own }
  is_named =
    not people.named_in(names, about).seen.is_empty() and not (about + clause.before).any(is_anyone)
  is_unnamed = (roles.is_empty() and not is_named) or has_unnamed_company(clause.after)
  if is_entrance and is_unnamed { events.push(:unnamed_entrance) }
}

// What follows "everyone is on stage" or the like, if the words start with that.
fn after_everyone_on_stage(tokens: [Token]) -> [Token]? {
  from tokens

  verb = match (try tokens.first()).key {
    "everyone" | "everybody" => "is"
    "all" => "are"
    else => return none
  }

  predicate = after_adverbs(tokens[1..])
  if predicate.first()?.key != verb { return none }
  place = after_adverbs(predicate[1..])
  if place.first()?.key is some("onstage" | "on-stage" | "discovered") { return place[1..] }
  if words.phrase_key(place.first_items(3)) == "on the stage" { return place[3..] }
  if words.phrase_key(place.first_items(2)) == "on stage" { place[2..] } else { none }
}

// Puts "Enter all" in place of "everyone is on stage". It starts a sentence, since whatever came
// before, as in "Morning, everyone is on stage", would be taken for the one who enters.
fn with_enter_all(direction: [Token]) -> List<Token> {
  var reworded = List<Token>(), rest = direction
  while rest is [first, ..] {
    if after_everyone_on_stage(rest) is some(after) {
      reworded.append(words.split(". Enter all"))
      rest = after
    } else {
      reworded.push(first)
      rest = rest[1..]
    }
  }

  reworded
}
