// Entrances in a note on a speech, such as "(coming in)". A note in parentheses can move nobody but
// the speaker.
part of directions

// A note that starts with a verb of coming on, and so may be about the speaker.
pub data OwnEntrance {
  says_enter: Bool,  // No other verb is so sure to be an entrance.
  has_object: Bool,  // as in "entering the figures"
  is_whole: Bool,    // The note says no more, except how they come.
}

const arrival_verbs = words.set("""
  re-entering re-enters appearing appears reappearing reappears returning returns
  """)

// These need "in" or the like after them.
const moving_verbs = words.set("""
  coming comes running runs rushing rushes hurrying hurries walking walks stepping steps
  """)

pub fn own_entrance(names: Names, note: Str) -> OwnEntrance? {
  tokens = without_from_offstage(names, words.split(note)).filter(token => token.key != ".")
  phrase = after_manner(names, tokens)
  verb = (try phrase.first()).key
  says_enter = verb is "entering" | "enters"
  has_particle =
    moving_verbs.has(verb) and phrase.get(1)?.key is some("in" | "on" | "onstage" | "back")
  if not says_enter and not arrival_verbs.has(verb) and not has_particle { return none }
  after = phrase[if has_particle { 2 } else { 1 }..]
  OwnEntrance {
    says_enter,
    has_object: not clauses.has_no_object(after),
    is_whole: is_all_manner(names, after),
  }
}

// As in "Bob comes in" or "entering with Bob", but not "coming back to Bob".
pub fn may_bring_on_a_role(names: Names, note: Str) -> Bool {
  clauses.split(words.split(note)).any(clause => {
    clause.movement is some(:comes | :may_come)
      and not people.named_in(names, clause.sentence).seen.is_empty()
  })
}
