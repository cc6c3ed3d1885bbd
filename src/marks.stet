// Tells a mark on the current speech, such as "offstage, calling to Bob", from a direction that has
// the same word in it.
part of directions

// Tells "Enter Bob, unseen" and "Bob calls, from offstage" from a mark on the current speech, such
// as "to Bob, from offstage". Beside a label, only an entrance is more than a mark.
pub fn is_more_than_a_mark(names: Names, note: Str, follows_label: Bool) -> Bool {
  tokens = without_adverbs(with_enter_all(words.split(note)))
  if clauses.split(tokens).any(has_verb_of_coming) { return true }
  tokens.split_where(token => token.key is "," | ".").any(phrase => {
    not known_roles(people.read_list(names, phrase).parties).is_empty()
      and (not follows_label or comes_on(names, phrase))
  })
}

// The words since the last comma or period.
fn current_phrase(tokens: [Token]) -> [Token] {
  tokens[tokens.find_last_where(token => token.key is "," | ".").map(at => at + 1) else 0..]
}

// "King" isn't one.
fn is_ing_form(token: Token) -> Bool { token.key.size > 4 and token.key.ends_with("ing") }

const object_words = words.set("to for about at after with of from in on like")
const fillers = words.set("a an the his her their other and then as if")

// Whether a name is only the object of what the speaker does, given the words that lead to it in
// its phrase. So it is after "calling" or "angry with", but not "we hear" or "hiding there is".
fn is_speakers_object(phrase: [Token], is_possessive: Bool) -> Bool {
  lead = phrase.filter(token => {
    not fillers.has(token.key)
      and not is_count(token)
      and (object_words.has(token.key) or not without_adverbs([token]).is_empty())
  })

  [.., last] = lead else return false
  is_source = last.key is "of" | "from" and lead.any(is_sound) and not is_possessive
  if is_source or lead.any(token => token.key is "hear" | "hears" | "heard" | "hearing") {
    return false
  }

  if is_ing_form(lead[0]) or is_sound(lead[0]) or lead[0].key is "he" | "she" {
    return object_words.has(last.key) or is_ing_form(last) or is_sound(last)
  }

  lead.size <= 2 and object_words.has(last.key) and last.key is not "of" | "on"
}

// As in "as Bob listens" or "Bob listening", given the words on each side of the name.
fn goes_on_meanwhile(before: [Token], after: [Token]) -> Bool {
  if before is [first, ..] { return clauses.is_conjunction(first) }
  after is [verb, ..] and is_ing_form(verb) and not is_sound(verb)
}

// Whether a note may be saying that someone other than the speaker is offstage or unseen. `labeled`
// has the speakers, if it stands beside their label.
pub fn may_place_another(names: Names, note: Str, labeled: [Role]?) -> Bool {
  tokens = words.split(note)
  var object_end: Size? = none
  for mention in people.mentions(names, tokens) {
    (before, after) = (current_phrase(tokens[..mention.start]), tokens[mention.end..])
    last = tokens[mention.end - 1]

    // In "to Bob, Cy and Di", the later names go as the first does.
    is_listed = object_end is some(end)
      and tokens[end..mention.start].all(token => token.key is "," | "and")
      and after.first()?.key is none | some("," | "and" | ".")
    is_possessive = last.key.ends_with("'s")
    has_own_verb =
      not is_possessive and after is [next, ..] and (is_sound(next) or next.key == "is")
    if is_listed or (is_speakers_object(before, is_possessive) and not has_own_verb) {
      object_end = mention.end
      continue
    }

    // "Voice off" is a mark even in a play that has a VOICE.
    speakers = labeled else return true
    is_own = is_sound(last) or mention.roles.any(role => speakers.has(role))
    if not is_own and not goes_on_meanwhile(before, after) { return true }
  }

  false
}
