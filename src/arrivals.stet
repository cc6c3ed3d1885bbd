// Entrances that have more words than the plain forms. Whoever a shorter wording would bring on is
// still counted, though perhaps only as presumed.
part of directions

// Adds the silent roles that other words have parted from the verb, as in "Ann enters at once with
// a Servant". From then on they're found like any other name.
fn add_newcomers(edit names: Names, clause: Clause, lacks_subject: Bool) {
  after = clause.after
  company = after[after.find_where(token => token.key is "with" | "followed") else after.size..]
  var parties =
    people.read_following(names, company).parties + people.later_strangers(names, company)
  if lacks_subject { parties.extend(new_subjects(names, clause)) }
  for party in parties {
    if party is :stranger(name) {
      _ = names.add_silent(name, people.named_in(names, name).all())
    }
  }
}

// As in "Ann returns with him" or "Enter Ann and the others".
fn has_unnamed_company(after: [Token]) -> Bool {
  tokens = after.filter(token => token.key is not "the" | "all")
  for at, token in tokens {
    if token.key is not "with" | "by" | "and" { continue }
    [who, ..] = tokens[at + 1..] else continue
    next = tokens.get(at + 2)
    stands_alone = next?.key is none | some("," | "and" | "in" | "with" | "else")
      or (next is some(word) and (people.is_manner(word) or word.key.ends_with("ing")))
    if who.key == "her" and next?.key is none | some("," | "and" | "in") { return true }
    if who.key is not "him" | "them" | "others" | "rest" | "everyone" | "everybody" { continue }

    // Nobody else comes on in "Ann enters and the others rise".
    if token.key != "and" or stands_alone { return true }
  }

  false
}

const circumstances = words.set("""
  room stage way same next following moment instant later time worse sound
  """)

// As in "returns the book" or "goes back to her chair", but not "returns the next day".
fn has_object_or_goal(clause: Clause) -> Bool {
  if clause.after.first_items(4).any(token => circumstances.has(token.key)) { return false }
  verb = clause.verb[0].key
  match clause.after.first_items(2).map(token => token.key[..]) {
    ["to", "the" | "his" | "her" | "their" | "be"] => {
      verb is "return" | "returns" | "appear" | "appears" or clause.verb.last()?.key == "back"
    }
    ["to", _] => verb is "go" | "goes"
    ["the" | "his" | "her" | "their" | "it" | "them", ..] => verb is "return" | "returns"
    else => false
  }
}

// Whether a doubtful verb would be an entrance, if fewer words came after it.
fn reads_like_entrance(names: Names, clause: Clause) -> Bool {
  if clause.verb[0].key.ends_with("ing") or has_object_or_goal(clause) { return false }
  if clause.before.last() is some(last) and is_main_sound(last) { return false }

  // "She comes on" is an entrance, but "Lights come on" isn't.
  clause.verb.size == 1
    or clause.verb.last()?.key is some("in" | "back" | "onstage")
    or clause.before.any(is_anyone)
    or not people.named_in(names, clause.before).seen.is_empty()
}

fn has_verb_of_coming(clause: Clause) -> Bool {
  clause.movement == :comes or (clause.movement == :may_come and not clause.is_participle())
}

// As in "Bob staggers in singing", but not "Bob calls in" or "Bob goes on singing".
fn comes_on(names: Names, tokens: [Token]) -> Bool {
  for clause in clauses.split(tokens) {
    if has_verb_of_coming(clause) and not people.named_in(names, clause.before).seen.is_empty() {
      return true
    }
  }

  lead = leading_list(names, tokens)
  if lead.parties.is_empty() { return false }
  for at, token in lead.rest {
    if is_main_sound(token) { return false }
    if token.key is "go" | "goes" | "keep" | "keeps" | "join" | "joins" | "is" | "are" { continue }
    if lead.rest.get(at + 1)?.key is some("in" | "on" | "onto" | "into" | "onstage") { return true }
  }

  false
}

// Whether the events leave the role off the stage, even if they name it.
fn puts_off(events: [Event], role: Role) -> Bool {
  events.any(event => match event {
    :exit(roles) | :voice(roles) => roles.has(role)
    :exit_all_but(roles) => not roles.has(role)
    else => false
  })
}

// Adds a clause such as "She comes in carrying a lamp". The names in it are counted by the other
// clause that has its words, so this only adds whoever that would miss.
fn add_doubtful_entrance(edit events: List<Event>, edit names: Names, clause: Clause) {
  is_entrance = reads_like_entrance(names, clause)
  if not is_entrance and not may_undo_exit(events, clause) { return }
  if is_entrance { add_newcomers(edit names, clause, true) }

  subject = plain_subject(names, clause)
  roles =
    subject.flat_map(party => if party is :known(group) | :some_of(group) { group } else { [] })
  possible = if subject.is_empty() and last_phrase(clause.before).any(is_everyone) {
    script.all_roles(names.roles.size)
  } else {
    named = people.named_in(names, clause.before + clause.after).seen
    roles.filter(role => puts_off(events, role)) + names.namesakes_of(roles + named)
  }

  add(edit events, :possible_entrance(possible))

  // In "Ann looks at Bob and appears worried", the verb can only be about those who are named.
  own = last_phrase(without_adverbs(clause.before))
  about: [Token] = if words.phrase_key(own) is "" | "who" { clause.earlier } else { own }
  is_named =
    not people.named_in(names, about).seen.is_empty() and not (about + clause.before).any(is_anyone)
  is_unnamed = (roles.is_empty() and not is_named) or has_unnamed_company(clause.after)
  if is_entrance and is_unnamed { events.push(:unnamed_entrance) }
}

// What follows "everyone is on stage" or the like, if the words start with that.
fn after_everyone_on_stage(tokens: [Token]) -> [Token]? {
  from tokens

  verb = match (try tokens.first()).key {
    "everyone" | "everybody" => "is"
    "all" => "are"
    else => return none
  }

  predicate = after_adverbs(tokens[1..])
  if predicate.first()?.key != verb { return none }
  place = after_adverbs(predicate[1..])
  if place.first()?.key is some("onstage" | "on-stage" | "discovered") { return place[1..] }
  if words.phrase_key(place.first_items(3)) == "on the stage" { return place[3..] }
  if words.phrase_key(place.first_items(2)) == "on stage" { place[2..] } else { none }
}

// Puts "Enter all" in place of "everyone is on stage". It starts a sentence, since whatever came
// before, as in "Morning, everyone is on stage", would be taken for the one who enters.
fn with_enter_all(direction: [Token]) -> List<Token> {
  var reworded = List<Token>(), rest = direction
  while rest is [first, ..] {
    if after_everyone_on_stage(rest) is some(after) {
      reworded.append(words.split(". Enter all"))
      rest = after
    } else {
      reworded.push(first)
      rest = rest[1..]
    }
  }

  reworded
}

// A note that starts with a verb of coming on, and so may be about the speaker.
pub data OwnEntrance {
  says_enter: Bool,  // No other verb is so sure to be an entrance.
  has_object: Bool,  // as in "entering the figures"
  is_whole: Bool,    // The note says no more, except how they come.
}

const arrival_verbs = words.set("""
  re-entering re-enters appearing appears reappearing reappears returning returns
  """)

// These need "in" or the like after them.
const moving_verbs = words.set("""
  coming comes running runs rushing rushes hurrying hurries walking walks stepping steps
  """)

pub fn own_entrance(names: Names, note: Str) -> OwnEntrance? {
  tokens = without_from_offstage(names, words.split(note)).filter(token => token.key != ".")
  phrase = after_manner(names, tokens)
  verb = (try phrase.first()).key
  says_enter = verb is "entering" | "enters"
  has_particle =
    moving_verbs.has(verb) and phrase.get(1)?.key is some("in" | "on" | "onstage" | "back")
  if not says_enter and not arrival_verbs.has(verb) and not has_particle { return none }
  after = phrase[if has_particle { 2 } else { 1 }..]
  OwnEntrance {
    says_enter,
    has_object: not clauses.has_no_object(after),
    is_whole: is_all_manner(names, after),
  }
}

// As in "Bob comes in" or "entering with Bob", but not "coming back to Bob".
pub fn may_bring_on_a_role(names: Names, note: Str) -> Bool {
  clauses.split(words.split(note)).any(clause => {
    clause.movement is some(:comes | :may_come)
      and not people.named_in(names, clause.sentence).seen.is_empty()
  })
}
