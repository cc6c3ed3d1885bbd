// The words that put someone out of sight. Most of them can mean something else, so the more a word
// needs from those around it, the fewer of these functions accept it.
import ./words { Token }

type Spelling =
  | offstage  // It means nothing else, so it counts anywhere.
  | off       // In "takes off her hat" it's no place, so it needs "stage" or a comma beside it.
  | within    // In "within reach" it's no place, so it has to end its clause.
  | unseen    // Someone who is unseen may be on stage, so it puts nobody off by itself.
  | initials  // O.S. and V.O. are only written as a phrase of their own.

table spelling(word: Str) -> Spelling? {
  "offstage" or "off-stage" => :offstage
  "off"                     => :off
  "within"                  => :within
  "unseen"                  => :unseen
  "os" or "vo"              => :initials
  else                      => none
}

// What follows "offstage" or "off stage", if the words start with that.
pub fn strip_from_start(tokens: [Token]) -> [Token]? {
  from tokens

  match spelling((try tokens.first()).key) {
    some(:offstage) => tokens[1..]
    some(:off) if tokens.get(1)?.key == "stage" => tokens[2..]
    else => none
  }
}

// Whether a clause speaks of something offstage. One that ends in "heard" does so with no word for
// the place.
pub fn are_in_clause(clause: [Token]) -> Bool {
  if clause.any(token => spelling(token.key) == :offstage) { return true }
  [.., last] = clause else return false
  if spelling(last.key) == :within or last.key == "heard" { return true }
  clause is [.., previous, _]
    and ((spelling(previous.key) == :off and last.key == "stage")
      or (previous.key == "," and spelling(last.key) == :off))
}

// Whether the word can say where someone is with no verb, as in "Bob within".
pub fn is_place(token: Token) -> Bool { spelling(token.key) is some(:offstage | :off | :within) }

pub fn is_unseen(token: Token) -> Bool { spelling(token.key) == :unseen }

const companions =
  words.set("from stage still voice heard calling calls shouting singing left right")

// Whether some phrase says no more than that someone is out of sight, as in "within" or "angrily,
// from offstage". Nothing else can be meant there, so every spelling counts.
pub fn fill_a_phrase(text: Str) -> Bool {
  words.split(text.replace(".", "")).split_where(token => token.key == ",").any(phrase => {
    phrase.any(token => spelling(token.key) is not none)
      and phrase.all(token => spelling(token.key) is not none or companions.has(token.key))
  })
}
