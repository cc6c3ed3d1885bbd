// Tells a mark on the current speech, such as "offstage, calling to Bob", from a direction that has
// the same word in it. This is step 1 of offstage.stet.
part of directions

// Where a note stands. The nearer it is to the label, the likelier it is to be about the speaker.
pub type NotePosition = within_speech | brackets_by_label(speakers: [Role]) | parentheses_by_label

// Whether a note says that it's the speaker who is offstage. So "to Bob, from offstage" does, but
// "Enter Bob, unseen" and "Bob calls, from offstage" don't.
pub fn is_mark(names: Names, note: Str, position: NotePosition) -> Bool {
  if not offstage_words.fill_a_phrase(note) { return false }
  written = words.split(note)
  tokens = without_adverbs(with_enter_all(written))
  if clauses.split(tokens).any(has_verb_of_coming) { return false }

  // Beside a label, a phrase may start with a role, so long as it doesn't bring them on.
  for phrase in tokens.split_where(token => token.key is "," | ".") {
    if known_roles(people.read_list(names, phrase).parties).is_empty() { continue }
    if position is :within_speech or comes_on(names, phrase) { return false }
  }

  match position {
    :within_speech => names_only_objects(names, written, _ => false)
    :brackets_by_label(speakers) =>
      names_only_objects(names, written, name => suits_label(written, name, speakers))

    // Parentheses can't place anyone else, so whoever they name, they're about the speaker.
    :parentheses_by_label => true
  }
}

// The words since the last comma or period.
fn current_phrase(tokens: [Token]) -> [Token] {
  tokens[tokens.find_last_where(token => token.key is "," | ".").map(at => at + 1) else 0..]
}

// "King" isn't one.
fn is_ing_form(token: Token) -> Bool { token.key.size > 4 and token.key.ends_with("ing") }

const object_words = words.set("to for about at after with of from in on like")
const fillers = words.set("a an the his her their other and then as if")

// Whether a name is only the object of what the speaker does, given the words that lead to it in
// its phrase. So it is after "calling" or "angry with", but not "we hear" or "hiding there is".
fn is_speakers_object(phrase: [Token], is_possessive: Bool) -> Bool {
  lead = phrase.filter(token => {
    not fillers.has(token.key)
      and not is_count(token)
      and (object_words.has(token.key) or not without_adverbs([token]).is_empty())
  })

  [.., last] = lead else return false
  is_source = last.key is "of" | "from" and lead.any(is_sound) and not is_possessive
  if is_source or lead.any(token => token.key is "hear" | "hears" | "heard" | "hearing") {
    return false
  }

  if is_ing_form(lead[0]) or is_sound(lead[0]) or lead[0].key is "he" | "she" {
    return object_words.has(last.key) or is_ing_form(last) or is_sound(last)
  }

  lead.size <= 2 and object_words.has(last.key) and last.key is not "of" | "on"
}

// Whether every name in a note is the speaker's object, or else is excused.
fn names_only_objects(names: Names, note: [Token], is_excused: fn(NameUse) -> Bool) -> Bool {
  var object_end: Size? = none
  for name in people.name_uses(names, note, :loose) {
    (before, after) = (current_phrase(note[..name.start]), note[name.end..])

    // In "to Bob, Cy and Di", the later names go as the first does.
    is_listed = object_end is some(end)
      and note[end..name.start].all(token => token.key is "," | "and")
      and after.first()?.key is none | some("," | "and" | ".")
    has_own_verb =
      not name.is_possessive and after is [next, ..] and (is_sound(next) or next.key == "is")
    if is_listed or (is_speakers_object(before, name.is_possessive) and not has_own_verb) {
      object_end = name.end
    } else if not is_excused(name) {
      return false
    }
  }

  true
}

// Beside a label, a mark may name its own speaker, or say what goes on meanwhile, as in "as Bob
// listens" or "Bob listening". "Voice off" is a mark even in a play that has a VOICE.
fn suits_label(note: [Token], name: NameUse, speakers: [Role]) -> Bool {
  if is_sound(note[name.end - 1]) or name.roles.any(role => speakers.has(role)) { return true }

  if current_phrase(note[..name.start]) is [first, ..] { return clauses.is_conjunction(first) }
  note.get(name.end) is some(verb) and is_ing_form(verb) and not is_sound(verb)
}
