// Exits. Each plain form is recognized in full, and whatever is left over is an unclear exit.
part of directions

const hedges = words.set("""
  ? or perhaps maybe possibly probably apparently seemingly almost nearly not never if unless
  but except save behind hide hides hiding false later
  """)

const halts = words.set("""
  stop stops stopped stopping pause pauses pausing hesitate hesitates hesitating
  halt halts halted halting linger lingers lingering
  """)

// Tells "leaves, then stops at the door" from "leaves as the music stops".
fn is_broken_off(names: Names, after: [Token]) -> Bool {
  for at, token in after {
    rest = after[at + 1..]
    turns_back = token.key is "turn" | "turns" | "turning" and rest.first()?.key == "back"
    if not halts.has(token.key) and not turns_back { continue }
    if rest.first()?.key is some("him" | "her" | "them") { return true }

    // In "Exit Bob, who stops", the words before the first comma are who leaves.
    between = after[after[..at].find_where(clauses.is_joiner) else at..at]
    if not may_have_subject(names, between.filter(word => word.key is not "he" | "she" | "who")) {
      return true
    }
  }

  false
}

// Who an exit with no names would mean: "Exit" the speaker, and "Exeunt" everyone.
data Implied { speaker: Role?, everyone: Bool }

// Whether the words are only about the last person named, as ", who kneels and prays" is.
fn is_about_nobody_else(names: Names, tokens: [Token]) -> Bool {
  for at in 1..tokens.size {
    if tokens[at - 1].key is "," | "and" and starts_noun(tokens[at]) { return false }
  }

  words.phrase_key(tokens.first_items(2)) == ", who"
    and people.named_in(names, tokens).all().is_empty()
}

// Who stays behind in an exit of everyone, such as "Exeunt" or "All but Ann exit". Returns none
// for any other exit, or if it isn't certain who is excepted.
fn exceptions(names: Names, clause: Clause, implied: Implied) -> List<Party>? {
  tokens = clause.before + clause.after
  var rest = after_manner(names, tokens)
  if rest is [first, ..] and is_everyone(first) {
    rest = after_manner(names, rest[1..])
  } else if clause.verb[0].key != "exeunt" or not implied.everyone {
    return none
  } else if tokens.any(token => token.key is "both" | "together" | "above" | "below") {
    return none
  }

  if rest.is_empty() { return some([]) }
  if rest[0].key is not "but" | "except" | "save" { return none }
  kept = people.read_list(names, rest[if rest.get(1)?.key == "for" { 2 } else { 1 }..])
  is_whole = kept.rest.is_empty() or is_about_nobody_else(names, kept.rest)
  if is_whole and are_known(kept.parties) { kept.parties } else { none }
}

// The people who are listed after the verb, as far as it's certain that they leave. In "Exit Ann,
// Bob watching", the list runs on into something else, so at most the first `certain` are.
fn listed_leavers(names: Names, after: [Token], certain: Size) -> List<Party> {
  listing = people.read_following(names, after)
  next = after_manner(names, listing.rest).first() else return listing.parties
  listed = after[..after.size - listing.rest.size]
  last_separator = listed.last_where(token => token.key is "," | "and" | "with" | "by")
  if last_separator?.key != "," and next.key is "through" | "and" | "with" {
    return listing.parties
  }

  // Both leave in "Exeunt Bob and Cy laughing", but not in "Exeunt Lords and Cy sits".
  may_be_verb = next.key.ends_with("s") and next.key is not "as" | "across" | "towards"
  is_pair = listing.parties.size == 2 and last_separator?.key == "and" and not may_be_verb
  listing.parties.first_items(if is_pair { certain } else { min(certain, 1) })
}

// As in "Exeunt Lords, one remaining" or "leaving two on guard".
fn leaves_some_behind(tokens: [Token]) -> Bool {
  for at in 1..tokens.size {
    if is_count(tokens[at - 1]) and tokens[at].key is "remaining" | "staying" { return true }
    if tokens[at - 1].key == "leaving" and is_count(tokens[at]) { return true }
  }

  false
}

// Those who certainly leave, in an exit that isn't of everyone.
fn leavers(names: Names, clause: Clause, subject: Subject, speaker: Role?) -> List<Party> {
  tokens = clause.before + clause.after
  if tokens.any(token => hedges.has(token.key)) or leaves_some_behind(tokens) { return [] }
  if is_broken_off(names, clause.after) { return [] }
  companions: List<Party> = if clause.has_company() {
    listed_leavers(names, clause.after, 0)
  } else {
    []
  }

  if not subject.parties.is_empty() { return subject.parties + companions }

  verb = clause.verb[0].key
  if not is_all_manner(names, clause.before) or verb is not "exit" | "exits" | "exeunt" {
    return []
  }

  is_bare = clause.has_company()
    or is_all_manner(names, clause.after)
    or (clause.after[0].key == ","
      and people.read_list(names, clause.after[1..]).parties.is_empty())
  if is_bare {
    is_plural = verb == "exeunt" or tokens.any(token => token.key is "both" | "together")
    return if not is_plural and speaker is some(role) {
      [Party.known([role])] + companions
    } else {
      []
    }
  }

  certain = if clause.after[0].key is "," | "and" | "then" {
    0
  } else if verb == "exeunt" {
    2
  } else {
    1
  }

  listed_leavers(names, clause.after, certain)
}

fn is_present(role: Role, places: [Place], events: [Event]) -> Bool {
  var place = places.get(role) else Place.away
  for event in events { place = place.after(event, role) }
  place.is_present()
}

// Who must be on stage, for these to leave or stay behind. "Exeunt Lords" may mean just the lords
// who are there, but if none has entered, it could be any of them.
fn shown_on_stage(parties: [Party], places: [Place], events: [Event]) -> List<Role> {
  known_roles(parties.filter(party => {
    party is :known(roles)
      and (roles.size == 1 or not roles.any(role => is_present(role, places, events)))
  }))
}

fn add_exit(
  edit events: List<Event>,
  names: Names,
  clause: Clause,
  implied: Implied,
  stragglers: Stragglers,
  places: [Place],
) {
  if exceptions(names, clause, implied) is some(kept) {
    add(edit events, :business(shown_on_stage(kept, places, events)))
    staying = known_roles(kept)
    spared = names.namesakes_of(staying).filter(role => not staying.has(role))
    if not spared.is_empty() { events.push(:unclear_exit(spared)) }
    events.push(:exit_all_but(staying + spared))
    return
  }

  subject = subject_of(names, clause)
  crowds = people.partial_crowds(names, clause.before + clause.after)
  parties = leavers(names, clause, subject, implied.speaker).filter(party => not crowds.has(party))
  leaving = stragglers.leaving(parties)
  add_business(edit events, names, subject.lead_in)
  add(edit events, :business(shown_on_stage(parties, places, events)))

  tokens = clause.before[if subject.parties.is_empty() { 0 } else { subject.lead_in.size }..]
    + clause.after
  named = people.named_in(names, tokens)
  add_named_in_passing(edit events, named, leaving)
  doubtful = named.seen.filter(role => not leaving.has(role))
  if not doubtful.is_empty() or not are_known(parties) {
    events.push(:unclear_exit(if tokens.any(is_everyone) { [] } else { doubtful }))
  }

  add(edit events, :exit(leaving))
}

// Keeps these roles on stage through an exit.
fn sparing(take event: Event, kept: [Role]) -> Event {
  match event {
    :exit(roles) => :exit(roles.filter(role => not kept.has(role)))
    :exit_all_but(roles) => :exit_all_but(roles + kept)
    else => event
  }
}

fn is_departure(event: Event) -> Bool { event is :exit(_) | :exit_all_but(_) }

// Who the event puts on stage, or may.
fn placed_by(event: Event) -> List<Role> {
  if event is :entrance(roles) | :possible_entrance(roles) | :business(roles) { roles } else { [] }
}

// In "Ann exits as Bob enters", the two pass on stage. So the exits that lead up to a clause, whose
// events start at `first`, are put off until after it.
fn delay_exits(edit events: List<Event>, first: Size) {
  last_entrance =
    events[..first].find_last_where(event => event is :entrance(_) | :unnamed_entrance)
  recent = events.split_off(last_entrance else 0)
  events.append(recent.filter(event => not is_departure(event)))
  for at, event in recent {
    if is_departure(event) {
      events.push(sparing(event, recent[at..].flat_map(placed_by)))
    }
  }

  if recent.last() == :unnamed_entrance and recent.any(is_departure) {
    events.push(:unnamed_entrance)
  }
}

// Whether a subject such as "one" or "he" could be among those who leave.
fn may_be_among(subject: [Token], leaving: [Role]) -> Bool {
  not leaving.is_empty()
    and subject.any(token => is_count(token) or (token.key is "he" | "she" and leaving.size > 1))
}

// Applies a clause such as "Manet Ann" or "Ann remains" to the exits in the same direction.
fn apply_stay(edit events: List<Event>, names: Names, clause: Clause) {
  if clause.before.last()?.key == "who" { return }
  stayers =
    only_people(names, if clause.before.is_empty() { clause.after } else { clause.before }) else []
  named = people.named_in(names, clause.before + clause.after).all()
  spared = names.namesakes_of(named).filter(role => not named.has(role))
  if not spared.is_empty() and events.any(is_departure) { events.push(:unclear_exit(spared)) }
  kept = named + spared
  for edit event in events {
    event = match event {
      :exit_all_but(_) if not are_known(stayers) => :unclear_exit([])
      :exit(roles) if not are_known(stayers) and may_be_among(clause.before, roles) =>
        :unclear_exit(roles)
      else => sparing(event, kept)
    }
  }
}
