// Who is offstage. Someone whom a direction calls offstage or unseen is never lost: they're heard
// if they're offstage or make a sound there, and otherwise they count as present.
//
// That's decided in four steps, in this order. The words themselves are in offstage_words.stet.
// 1. The whole note. If it's only a mark on the speech, the speaker is offstage, and it isn't read
//    as a direction. That's `is_mark`, in marks.stet.
// 2. Each sentence. "From offstage" is dropped unless it says where a sound comes from. This comes
//    before the verbs are found, so that "enters from offstage with Cy" is a plain entrance.
// 3. Each clause in which nobody moves. "Offstage" is about its subject, or about whom they hear.
// 4. Those who are still only spoken of. They're placed by the words beside their names.
part of directions

// Step 2 takes "from offstage" out of a direction, except where it belongs to a sound.
fn without_from_offstage(names: Names, direction: [Token]) -> List<Token> {
  var kept = List<Token>()
  for sentence in direction.split_where(token => token.key == ".") {
    start = kept.size
    var rest = sentence
    while cut_from_offstage(rest) is some((before, after)) {
      kept.extend(before)
      rest = after
      if not places_a_sound(names, kept[start..], after) { continue }

      // In "Bob, from offstage, calls", the commas don't start another clause.
      if not kept[start..].any(is_sound) and rest.first()?.key == "," { rest = rest[1..] }
      if kept.last()?.key == "," { _ = kept.pop() }
      kept.append(words.split("from offstage"))
    }

    kept.extend(rest)
    kept.push(Token { text: ".", key: "." })
  }

  kept
}

// The words before and after the first "from offstage", however it's spelled.
fn cut_from_offstage(tokens: [Token]) -> ([Token], [Token])? {
  for at, token in tokens {
    if token.key == "from" and offstage_words.strip_from_start(tokens[at + 1..]) is some(after) {
      return (tokens[..at], after)
    }
  }

  none
}

// Whether "from offstage" belongs to a sound, given the words on each side of it. In "Bob emerges
// from offstage with a cry", it belongs to "emerges".
fn places_a_sound(names: Names, before: [Token], after: [Token]) -> Bool {
  has_no_verb = is_all_manner(names, before) or only_people(names, before) is not none
  (before.any(is_sound) or (has_no_verb and after.any(is_sound)))
    and not comes_on(names, before + after)
}

// Of those whom a clause names, `acting` are shown to be on stage, and `heard` to be off it.
data Whereabouts { acting: List<Role> = [], heard: List<Role>, named: Named = Named {} }

// Step 3 reads a clause in which nobody comes or goes.
fn whereabouts_in(names: Names, clause: [Token]) -> Whereabouts {
  reworded = with_offstage_joined(names, clause)
  tokens = if reworded is some(joined) { joined[..] } else { clause }
  lead = leading_list(names, tokens)
  named = people.named_in(names, tokens)

  // In "Ann sits as a shot is heard", it isn't Ann who is offstage.
  middle = lead.rest[..max(lead.rest.size - 2, 0)]
  has_offstage = offstage_words.are_in_clause(tokens)
    and not middle.any(clauses.is_joiner)
    and not arrives(names, tokens)
  has_subject = lead.parties.any(party => party is not :stranger(_))
  if has_offstage and (not has_subject or puts_subject_offstage(lead.rest)) {
    return Whereabouts { heard: named.all() }
  }

  // In "Ann hears Bob offstage", it's only Bob.
  has_voices = has_offstage and lead.rest.any(is_sound)
  heard: List<Role> = if has_voices { people.named_in(names, lead.rest).all() } else { [] }
  Whereabouts { acting: individuals(lead.parties), heard, named }
}

// Rewords "Offstage, Bob sings" and "Bob sings (offstage)" as "Bob sings offstage". In the middle,
// as in "Ann waits, offstage, Bob sings", it could belong to either side.
fn with_offstage_joined(names: Names, tokens: [Token]) -> List<Token>? {
  for at in 0..tokens.size {
    if at > 0 and tokens[at - 1].key != "," { continue }
    after = offstage_words.strip_from_start(tokens[at..]) else continue
    (before, rest) = (tokens[..max(at - 1, 0)], after_manner(names, after))
    if rest.is_empty() { return before + words.split("offstage") }
    is_set_off = after[..after.size - rest.size].any(token => token.key == ",")
    if is_set_off and is_all_manner(names, before) { return rest + words.split("offstage") }
  }

  none
}

// Whether the words after a subject say that it's offstage, as "calls offstage" and "waits within"
// do, and "looks offstage" and "hears a cry within" don't.
fn puts_subject_offstage(predicate: [Token]) -> Bool {
  verb = without_adverbs(predicate).first_where(token => {
    token.key is not "," | "from" | "still" | "is" | "are" | "can" | "be" | "go" | "goes" | "on"
      | "keep" | "keeps" | "start" | "starts" | "begin" | "begins" | "to"
  }) else return true

  (is_sound(verb) and verb.key is not "hear" | "hears")
    or verb.key is "wait" | "waits" | "waiting"
    or offstage_words.is_place(verb)
}

// Tells "Ann runs on from within" and "Ann creeps in looking offstage" from "Ann waits in silence
// offstage".
fn arrives(names: Names, tokens: [Token]) -> Bool {
  tokens.any(token => token.key == "from" or token.key.ends_with("ing")) and comes_on(names, tokens)
}

// Step 4 places someone who is only spoken of but is said to be out of sight, as in "Ann sits, and
// Bob's voice is heard offstage" or "Ann waves to Bob, who is unseen". The word may be in another
// clause or sentence, or step 2 may have dropped it, so this looks at the direction as it's
// written.
fn place_those_spoken_of(take events: List<Event>, names: Names, direction: Str) -> List<Event> {
  if not events.any(event => event is :mention(_)) { return events }
  hidden = out_of_sight(names, direction)
  var placed = List<Event>()
  for event in take events {
    :mention(roles) = event else {
      placed.push(event)
      continue
    }

    add(edit placed, :possible_entrance(roles.filter(role => hidden.unseen.has(role))))
    add(edit placed, :voice(roles.filter(role => hidden.heard.has(role))))
    rest = roles.filter(role => not hidden.unseen.has(role) and not hidden.heard.has(role))
    add(edit placed, :mention(rest))
  }

  placed
}

// Those whom a direction calls unseen, and those whom it calls offstage or has make a sound there.
data OutOfSight { unseen: List<Role> = [], heard: List<Role> = [] }

fn out_of_sight(names: Names, text: Str) -> OutOfSight {
  direction = words.split(text)
  has_place = offstage_words.fill_a_phrase(text)
    or direction.any(offstage_words.is_unseen)
    or direction.split_where(ends_phrase).any(offstage_words.are_in_clause)
  var found = OutOfSight {}
  if not has_place { return found }
  for name in people.name_uses(names, direction, :loose) {
    (before, after) = (direction[..name.start], direction[name.end..])
    is_addressed = before.last()?.key is some("to" | "for" | "about")
    makes_sound = after[..after.find_where(ends_phrase) else after.size].any(is_sound)
      or (not is_addressed and before[before.find_last_where(ends_phrase) else 0..].any(is_sound))
    end = after.find_where(token => token.key is not "," | "who" | "is" | "are" | "still")
    said = after[end else after.size..]
    if makes_sound
        or (not name.is_possessive and offstage_words.strip_from_start(said) is not none) {
      found.heard.extend(name.roles)
    } else if not name.is_possessive and said is [word, ..] and offstage_words.is_unseen(word) {
      found.unseen.extend(name.roles)
    }
  }

  found
}

fn ends_phrase(token: Token) -> Bool { token.key == "." or clauses.is_joiner(token) }
