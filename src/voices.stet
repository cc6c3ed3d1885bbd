// Voices. "From offstage" can say where a sound comes from, or where a person does.
part of directions

const sound_words = words.set("""
  voice voices sound sounds noise noises hear hears heard call calls calling shout shouts shouting
  sing sings singing song cry cries crying scream screams screaming yell yells yelling
  speak speaks speaking say says saying talk talks talking answer answers answering
  reply replies replying whisper whispers whispering laugh laughs laughing laughter
  sob sobs sobbing groan groans groaning moan moans moaning cough coughs coughing
  whistle whistles whistling knock knocks knocking
  """)

fn is_sound(token: Token) -> Bool { sound_words.has(token.key) }

// What follows is about this sound, as in "calls in" or "voice drifts in", but not "singing".
fn is_main_sound(token: Token) -> Bool {
  is_sound(token) and (token.key == "sing" or not token.key.ends_with("ing"))
}

fn has_verb_of_coming(clause: Clause) -> Bool {
  clause.movement == :comes or (clause.movement == :may_come and not clause.is_participle())
}

// As in "Bob staggers in singing", but not "Bob calls in" or "Bob goes on singing".
fn comes_on(names: Names, tokens: [Token]) -> Bool {
  for clause in clauses.split(tokens) {
    if has_verb_of_coming(clause) and not people.named_in(names, clause.before).seen.is_empty() {
      return true
    }
  }

  lead = people.read_list(names, after_manner(names, tokens))
  if lead.parties.is_empty() { return false }
  for at, token in lead.rest {
    if is_main_sound(token) { return false }
    if token.key is "go" | "goes" | "keep" | "keeps" | "join" | "joins" | "is" | "are" { continue }
    if lead.rest.get(at + 1)?.key is some("in" | "on" | "onto" | "into" | "onstage") { return true }
  }

  false
}

// Whether the words after a subject say that it's offstage, as "calls offstage" and "waits within"
// do, and "looks offstage" and "hears a cry within" don't.
fn puts_subject_offstage(predicate: [Token]) -> Bool {
  verb = without_adverbs(predicate).first_where(token => {
    token.key is not "," | "from" | "still" | "is" | "are" | "can" | "be" | "go" | "goes" | "on"
      | "keep" | "keeps" | "start" | "starts" | "begin" | "begins" | "to"
  }) else return true

  (is_sound(verb) and verb.key is not "hear" | "hears")
    or verb.key is "wait" | "waits" | "waiting"
    or offstage_words.is_place(verb)
}

// Tells "Ann runs on from within" and "Ann creeps in looking offstage" from "Ann waits in silence
// offstage".
fn arrives(names: Names, tokens: [Token]) -> Bool {
  tokens.any(token => token.key == "from" or token.key.ends_with("ing")) and comes_on(names, tokens)
}

// Whether "from offstage" belongs to a sound, given the words on each side of it. In "Bob emerges
// from offstage with a cry", it belongs to "emerges".
fn places_a_sound(names: Names, before: [Token], after: [Token]) -> Bool {
  has_no_verb = is_all_manner(names, before) or only_people(names, before) is not none
  (before.any(is_sound) or (has_no_verb and after.any(is_sound)))
    and not comes_on(names, before + after)
}

// The words before and after the first "from offstage", however it's spelled.
fn cut_from_offstage(tokens: [Token]) -> ([Token], [Token])? {
  for at, token in tokens {
    if token.key == "from" and offstage_words.strip_from_start(tokens[at + 1..]) is some(after) {
      return (tokens[..at], after)
    }
  }

  none
}

// Takes "from offstage" out of a direction, except where it belongs to a sound.
pub fn without_from_offstage(names: Names, direction: [Token]) -> List<Token> {
  var kept = List<Token>()
  for sentence in direction.split_where(token => token.key == ".") {
    start = kept.size
    var rest = sentence
    while cut_from_offstage(rest) is some((before, after)) {
      kept.extend(before)
      rest = after
      if not places_a_sound(names, kept[start..], after) { continue }

      // In "Bob, from offstage, calls", the commas don't start another clause.
      if not kept[start..].any(is_sound) and rest.first()?.key == "," { rest = rest[1..] }
      if kept.last()?.key == "," { _ = kept.pop() }
      kept.append(words.split("from offstage"))
    }

    kept.extend(rest)
    kept.push(Token { text: ".", key: "." })
  }

  kept
}

// Rewords "Offstage, Bob sings" and "Bob sings (offstage)" as "Bob sings offstage". In the middle,
// as in "Ann waits, offstage, Bob sings", it could belong to either side.
fn with_offstage_joined(names: Names, tokens: [Token]) -> List<Token>? {
  for at in 0..tokens.size {
    if at > 0 and tokens[at - 1].key != "," { continue }
    after = offstage_words.strip_from_start(tokens[at..]) else continue
    (before, rest) = (tokens[..max(at - 1, 0)], after_manner(names, after))
    if rest.is_empty() { return before + words.split("offstage") }
    is_set_off = after[..after.size - rest.size].any(token => token.key == ",")
    if is_set_off and is_all_manner(names, before) { return rest + words.split("offstage") }
  }

  none
}

fn ends_phrase(token: Token) -> Bool { token.key == "." or clauses.is_joiner(token) }

// Those whom a direction calls unseen, and those whom it calls offstage or has make a sound there.
data OutOfSight { unseen: List<Role> = [], heard: List<Role> = [] }

fn out_of_sight(names: Names, text: Str) -> OutOfSight {
  direction = words.split(text)
  has_place = offstage_words.fill_a_phrase(text)
    or direction.any(offstage_words.is_unseen)
    or direction.split_where(ends_phrase).any(offstage_words.are_in_clause)
  var found = OutOfSight {}
  if not has_place { return found }
  for mention in people.mentions(names, direction) {
    (before, after) = (direction[..mention.start], direction[mention.end..])
    is_addressed = before.last()?.key is some("to" | "for" | "about")
    makes_sound = after[..after.find_where(ends_phrase) else after.size].any(is_sound)
      or (not is_addressed and before[before.find_last_where(ends_phrase) else 0..].any(is_sound))
    is_owner = direction[mention.end - 1].key.ends_with("'s")
    end = after.find_where(token => token.key is not "," | "who" | "is" | "are" | "still")
    said = after[end else after.size..]
    if makes_sound or (not is_owner and offstage_words.strip_from_start(said) is not none) {
      found.heard.extend(mention.roles)
    } else if not is_owner and said is [word, ..] and offstage_words.is_unseen(word) {
      found.unseen.extend(mention.roles)
    }
  }

  found
}

// A name that's only spoken of puts nobody anywhere, unless its owner is said to be out of sight,
// as in "Ann sits, and Bob's voice is heard offstage" or "Ann waves to Bob, who is unseen".
fn with_those_out_of_sight(take events: List<Event>, names: Names, direction: Str) -> List<Event> {
  if not events.any(event => event is :mention(_)) { return events }
  hidden = out_of_sight(names, direction)
  var placed = List<Event>()
  for event in take events {
    :mention(roles) = event else {
      placed.push(event)
      continue
    }

    add(edit placed, :possible_entrance(roles.filter(role => hidden.unseen.has(role))))
    add(edit placed, :voice(roles.filter(role => hidden.heard.has(role))))
    rest = roles.filter(role => not hidden.unseen.has(role) and not hidden.heard.has(role))
    add(edit placed, :mention(rest))
  }

  placed
}
