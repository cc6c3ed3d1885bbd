// Who a verb is about. Each of these answers builds on those before it:
// - `subject_of` looks only at the verb's own clause. It serves for an exit or a plain entrance.
// - `continuing_subject` looks at the start of the sentence, for a verb with no subject of its own.
// - `plain_subject` chooses between those two for a verb of coming, which may undo an exit.
// - `new_subjects` looks further for strangers, who will become silent roles.
part of directions

// Whether the words bring in someone new, whom a later verb could be about.
fn may_have_subject(names: Names, tokens: [Token]) -> Bool {
  for at, token in tokens {
    if token.key is "he" | "she" | "who" | "which" { return true }
    if starts_noun(token) and at > 0 and clauses.is_joiner(tokens[at - 1]) { return true }
  }

  not people.named_in(names, tokens).seen.is_empty()
}

// Who a clause's verb is about. `lead_in` is any earlier part that's about something else.
data Subject { parties: List<Party>, lead_in: [Token] = [] }

fn subject_of(names: Names, clause: Clause) -> Subject {
  from clause

  before = clause.before
  if only_people(names, before) is some(parties) { return Subject { parties } }
  unknown = Subject { parties: [], lead_in: before }

  // Ann sits as Bob and Cy exit.
  if before.find_last_where(clauses.is_conjunction) is some(at) {
    parties = only_people(names, before[at + 1..]) else return unknown
    return Subject { parties, lead_in: before[..at] }
  }

  // Ann sits, and Bob exits.
  joiner = before.find_last_where(clauses.is_joiner) else return unknown
  if not clause.verb[0].key.ends_with("s") { return unknown }
  if only_people(names, before[joiner + 1..]) is some(parties) {
    return Subject { parties, lead_in: before[..joiner] }
  }

  // Ann takes her bag and exits.
  lead = leading_list(names, before)
  if may_have_subject(names, lead.rest)
      or not after_manner(names, before[joiner + 1..]).is_empty() {
    return unknown
  }

  if lead.parties is [:known([_])] { Subject { parties: lead.parties } } else { unknown }
}

// Who the sentence has been about, as in "Ann sits, returning to her book".
fn continuing_subject(names: Names, clause: Clause) -> List<Party> {
  tokens = without_adverbs(clause.earlier).filter(token => token.key is not "enter" | "who")
  lead = people.read_list(names, people.after_separators(tokens))
  if may_have_subject(names, lead.rest) or lead.rest.any(is_pronoun) { return [] }
  verb = clause.verb[0].key
  agrees = verb.ends_with("s") or verb.ends_with("ing") or lead.parties.size > 1
  if agrees { lead.parties } else { [] }
}

// This is Ann for "Exeunt all but Ann, who".
fn antecedent(names: Names, earlier: [Token]) -> Role? {
  if words.phrase_key(earlier.last_items(2)) != ", who" { return none }
  phrase = last_phrase(earlier[..earlier.size - 2])
  if not (try phrase.last()).is_capitalized() { return none }
  if people.named_in(names, phrase) is Named { seen: [role], spoken_of: [] } { role } else { none }
}

// Who a verb of coming is plainly about. It's nobody if it could be about someone who has just
// left, as in "Bob exits while Ann reads, and returns" or "Exeunt Bob and Cy returning at once".
fn plain_subject(names: Names, clause: Clause) -> List<Party> {
  verb = clause.verb[0].key
  before = without_adverbs(clause.before)
  if verb.ends_with("s") and antecedent(names, clause.earlier) is some(role) {
    return [Party.known([role])]
  }

  if words.phrase_key(last_phrase(before)) is "" | "who" {
    if verb is "re-enter" | "reenter" and clause.after.first()?.text != "," {
      after = without_adverbs(clause.after)
      return leading_list(names, after).parties
    }

    return if clause.follows_exit { [] } else { continuing_subject(names, clause) }
  }

  if clause.follows_exit and verb.ends_with("ing") {
    comma = clause.earlier.find_last_where(clauses.is_joiner) else return []
    if clause.earlier[comma].key is "and" | "before" { return [] }
    return only_people(names, clause.earlier[comma + 1..]) else []
  }

  start = before.find_where(token => not clauses.is_joiner(token)) else 0
  subject_of(names, Clause { ..clause, before: before[start..] }).parties
}

// Leaves out what only seems to come on by itself, as the candle does in "Bob with a tray and a
// candle enters". In "Bob enters with a tray and a servant enters", the servant has his own verb.
fn subject_without_props(subject: [Party], clause: Clause) -> List<Party> {
  earlier = clause.earlier
  phrase = earlier[earlier.find_last_where(clauses.is_conjunction) else 0..]
  [.., last] = subject else return []
  at = phrase.find_where(people.leads_to_props) else return subject
  has_earlier_verb = phrase[..at].any(token => {
    token.key is "enter" | "exit" or (token.key.ends_with("s") and not token.is_capitalized())
  })

  if has_earlier_verb and not clause.is_participle() {
    people.without_props(subject[..subject.size - 1], phrase) + [last]
  } else {
    people.without_props(subject, phrase)
  }
}

// The strangers who may be the subject, as in "A moment later a Servant enters".
fn new_subjects(names: Names, clause: Clause) -> List<Party> {
  subject = plain_subject(names, clause)
  moves = clause.movement == :comes or (clause.verb.size > 1 and not clause.is_participle())
  if moves
      and not subject.is_empty()
      and not last_phrase(without_adverbs(clause.before)).is_empty() {
    return subject_without_props(subject, clause)
  }

  // Enter, from the left, a servant.
  if clause.earlier.is_empty() and clause.verb[0].key.ends_with("enter") {
    at = clause.after.find_where(token => people.is_manner(token) or token.key is "once" | "last")
    rest = after_manner(names, clause.after[(at else return []) + 1..])
    return people.without_props(people.read_list(names, rest).parties, clause.after)
  }

  // In "A Servant with a tray enters", the props stand between the subject and the verb.
  has_props = last_phrase(clause.before).any(people.leads_to_props)
  parties = if subject.is_empty() and has_props {
    continuing_subject(names, clause)
  } else {
    subject
  }

  // Only a capital tells "A Ghost appears on the wall" from "A smile appears on her face", and it
  // tells nothing in "Smoke appears under the door" or in a direction that's all in capitals.
  if clause.verb[0].is_capitalized() { return [] }
  parties.filter(party => {
    party is :stranger([word, ..]) and word.is_capitalized() and clause.earlier.first() != word
  })
}
