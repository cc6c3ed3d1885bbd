// Returns. An exit is undone by a later word for returning, unless that's plainly someone else's.
part of directions

fn may_undo_exit(events: [Event], clause: Clause) -> Bool {
  clause.is_return()
    and events.any(event => event is :exit(_) | :exit_all_but(_) | :unclear_exit(_))
}

// Who the sentence has been about, as in "Ann sits, returning to her book".
fn continuing_subject(names: Names, clause: Clause) -> List<Party> {
  tokens = without_adverbs(clause.earlier).filter(token => token.key is not "enter" | "who")
  lead = people.read_list(names, people.after_separators(tokens))
  if may_have_subject(names, lead.rest) or lead.rest.any(is_pronoun) { return [] }
  verb = clause.verb[0].key
  agrees = verb.ends_with("s") or verb.ends_with("ing") or lead.parties.size > 1
  if agrees { lead.parties } else { [] }
}

// This is Ann for "Exeunt all but Ann, who".
fn antecedent(names: Names, earlier: [Token]) -> Role? {
  if words.phrase_key(earlier.last_items(2)) != ", who" { return none }
  phrase = last_phrase(earlier[..earlier.size - 2])
  if not (try phrase.last()).is_capitalized() { return none }
  if people.named_in(names, phrase) is Named { seen: [role], spoken_of: [] } { role } else { none }
}

// Who a verb of coming is plainly about. It's nobody if it could be about someone who has just
// left, as in "Bob exits while Ann reads, and returns" or "Exeunt Bob and Cy returning at once".
fn plain_subject(names: Names, clause: Clause) -> List<Party> {
  verb = clause.verb[0].key
  before = without_adverbs(clause.before)
  if verb.ends_with("s") and antecedent(names, clause.earlier) is some(role) {
    return [Party.known([role])]
  }

  if words.phrase_key(last_phrase(before)) is "" | "who" {
    if verb is "re-enter" | "reenter" and clause.after.first()?.text != "," {
      after = without_adverbs(clause.after)
      return leading_list(names, after).parties
    }

    return if clause.follows_exit { [] } else { continuing_subject(names, clause) }
  }

  if clause.follows_exit and verb.ends_with("ing") {
    comma = clause.earlier.find_last_where(clauses.is_joiner) else return []
    if clause.earlier[comma].key is "and" | "before" { return [] }
    return only_people(names, clause.earlier[comma + 1..]) else []
  }

  start = before.find_where(token => not clauses.is_joiner(token)) else 0
  subject_of(names, Clause { ..clause, before: before[start..] }).parties
}

// Adds a clause that speaks of returning, when the direction has already taken someone off.
fn add_return(edit events: List<Event>, names: Names, clause: Clause) {
  subject = plain_subject(names, clause)
  is_plain = not subject.is_empty()
    and not subject.any(party => party is :stranger(_))
    and not has_unnamed_company(clause.after)
  if not is_plain and events.last() != :unnamed_entrance { events.push(:unnamed_entrance) }
}
