// Splits a direction into clauses, each with at most one verb of coming, going or staying.
import ./people
import ./words { Token }

pub type Movement = comes | goes | stays

// With no such verb, the whole clause is in `before`.
pub data Clause {
  before: [Token],
  verb: [Token] = [],
  after: [Token] = [],
  movement: Movement? = none,
  is_simultaneous: Bool = false,  // It happens "as" or "while" the previous clause does.
}

// A word that always starts a new clause.
pub fn is_conjunction(token: Token) -> Bool { token.key is "as" | "while" | "when" | "before" }

// A word that may start a new clause, or may only carry on a list.
pub fn is_joiner(token: Token) -> Bool {
  is_conjunction(token) or token.key is "," | "and" | "then"
}

table plain_verb(word: Str) -> Movement? {
  "enter" or "enters" or "entering" or "discovered" => :comes
  "re-enter" or "re-enters" or "reenter" or "reenters" => :comes
  "exit" or "exits" or "exiting" or "exeunt" => :goes
  "manet" or "manent" or "remain" or "remains" or "stay" or "stays" => :stays
  else                                       => none
}

// These move nobody if they have an object, as in "leaves a note" or "returns the book".
table everyday_verb(word: Str) -> Movement? {
  "arrive" or "arrives" or "return" or "returns" => :comes
  "appear" or "appears" or "reappear" or "reappears" => :comes
  "leave" or "leaves" or "leaving" or "depart" or "departs" or "vanish" or "vanishes" => :goes
  else => none
}

const motion_verbs = words.set("""
  come comes go goes run runs walk walks rush rushes hurry hurries storm storms burst bursts
  carried brought led dragged
  """)

table particle(word: Str) -> Movement? {
  "in" or "back" or "onstage"  => :comes
  "out" or "off" or "offstage" => :goes
  else                         => none
}

fn has_no_object(after: [Token]) -> Bool {
  next = after.first() else return true
  is_joiner(next)
    or people.is_manner(next)
    or next.key is "?" | "with" | "through" | "from" | "but" | "except"
}

data Verb { movement: Movement, end: Size }

fn verb_at(sentence: [Token], start: Size) -> Verb? {
  if start > 0 and sentence[start - 1].key is "the" | "an" { return none }
  word = sentence[start].key
  if plain_verb(word) is some(movement) { return Verb { movement, end: start + 1 } }

  verb = if motion_verbs.has(word) {
    Verb { movement: try particle((try sentence.get(start + 1)).key), end: start + 2 }
  } else {
    movement = try everyday_verb(word)
    names_the_stage =
      words.phrase_key(sentence[start + 1..].first_items(2)) is "the room" | "the stage"
    Verb { movement, end: start + if names_the_stage { 3 } else { 1 } }
  }

  if has_no_object(sentence[verb.end..]) { verb } else { none }
}

// Finds the word that ends one clause, among those between two verbs. In "Exit Ann, Bob and Cy
// enter", Bob could belong to either, so he goes with the verb that keeps him on stage.
fn boundary(between: [Token], next: Movement) -> Size? {
  if between.find_where(is_conjunction) is some(at) { return at }
  if next == :goes or (between.last() is some(last) and is_joiner(last)) {
    between.find_last_where(is_joiner)
  } else {
    between.find_where(is_joiner)
  }
}

fn split_sentence(sentence: [Token]) -> List<Clause> {
  var clauses = List<Clause>(), clause = Clause { before: sentence }
  for at in 0..sentence.size {
    verb = verb_at(sentence, at) else continue
    var before = sentence[..at], is_simultaneous = false
    if clause.movement is not none {
      between = sentence[sentence.size - clause.after.size..at]
      joiner = boundary(between, verb.movement)
      clauses.push(Clause { ..clause, after: between[..joiner else between.size] })
      before = if joiner is some(found) { between[found + 1..] } else { [] }
      is_simultaneous = joiner is some(found) and between[found].key is "as" | "while" | "when"
    }

    clause = Clause {
      before,
      verb: sentence[at..verb.end],
      after: sentence[verb.end..],
      movement: verb.movement,
      is_simultaneous,
    }
  }

  clauses.push(clause)
  clauses
}

pub fn split(direction: [Token]) -> List<Clause> {
  var clauses = List<Clause>()
  for sentence in direction.split_where(token => token.key == ".") {
    if not sentence.is_empty() { clauses.append(split_sentence(sentence)) }
  }

  clauses
}
