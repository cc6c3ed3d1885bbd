// Splits a direction into clauses, each with at most one verb of coming, going or staying.
import ./people
import ./words { Token }

// `may_come` is for a verb that could mean something else, as in "returns a book".
pub type Movement = comes | goes | stays | may_come

// With no such verb, the whole clause is in `before`.
pub data Clause {
  before: [Token],
  verb: [Token] = [],
  after: [Token] = [],
  movement: Movement? = none,
  sentence: [Token] = [],
  earlier: [Token] = [],       // all of the sentence that comes before the verb
  follows_exit: Bool = false,  // There's a verb of going in `earlier`.
}

// As in "returning" or "brought in".
pub fn Clause.is_participle(self) -> Bool {
  ["ing", "ed", "ought"].any(ending => @verb[0].key.ends_with(ending))
}

// Whether the verb has others after it, as in "Ann exits with Bob".
pub fn Clause.has_company(self) -> Bool {
  @after.first_where(token => token.is_word())?.key is some("with" | "followed")
}

// Whether it may happen while what came before it is still going on.
pub fn Clause.is_simultaneous(self) -> Bool {
  @verb.any(token => token.key.ends_with("ing"))
    or @earlier.any(means_while)
    or @before.any(means_while)
    or @sentence.any(token => token.key is "meanwhile" | "simultaneously" | "same")
}

fn means_while(token: Token) -> Bool { token.key is "as" | "while" | "whilst" | "when" }

// A word that always starts a new clause.
pub fn is_conjunction(token: Token) -> Bool { means_while(token) or token.key == "before" }

// A word that may start a new clause, or may only carry on a list.
pub fn is_joiner(token: Token) -> Bool {
  is_conjunction(token) or token.key is "," | "and" | "then"
}

table plain_verb(word: Str) -> Movement? {
  "enter" or "enters" or "entering" or "discovered" => :comes
  "re-enter" or "re-enters" or "reenter" or "reenters" => :comes
  "exit" or "exits" or "exiting" or "exeunt" => :goes
  "manet" or "manent" or "remain" or "remains" or "stay" or "stays" => :stays
  else                                       => none
}

// These move nobody if they have an object, as in "leaves a note" or "returns the book".
table everyday_verb(word: Str) -> Movement? {
  "arrive" or "arrives" or "return" or "returns" => :comes
  "appear" or "appears" or "reappear" or "reappears" => :comes
  "leave" or "leaves" or "leaving" or "depart" or "departs" or "vanish" or "vanishes" => :goes
  else => none
}

const motion_verbs = words.set("""
  come comes go goes run runs walk walks rush rushes hurry hurries storm storms burst bursts
  carried brought led dragged
  """)

table particle(word: Str) -> Movement? {
  "in" or "back" or "onstage"  => :comes
  "out" or "off" or "offstage" => :goes
  else                         => none
}

pub fn has_no_object(after: [Token]) -> Bool {
  next = after.first() else return true
  is_joiner(next)
    or people.is_manner(next)
    or next.key is "?" | "with" | "through" | "from" | "but" | "except"
}

data Verb { movement: Movement, end: Size }

fn verb_at(sentence: [Token], start: Size) -> Verb? {
  if start > 0 and sentence[start - 1].key is "the" | "an" { return none }
  word = sentence[start].key
  if plain_verb(word) is some(movement) { return Verb { movement, end: start + 1 } }

  verb = if motion_verbs.has(word) {
    Verb { movement: try particle((try sentence.get(start + 1)).key), end: start + 2 }
  } else {
    movement = try everyday_verb(word)
    names_the_stage =
      words.phrase_key(sentence[start + 1..].first_items(2)) is "the room" | "the stage"
    Verb { movement, end: start + if names_the_stage { 3 } else { 1 } }
  }

  if has_no_object(sentence[verb.end..]) { verb } else { none }
}

const return_verbs = words.set("""
  return returns returned returning reappear reappears reappeared reappearing
  re-appear re-appears re-appeared re-appearing
  re-enter re-enters re-entered re-entering reenter reenters reentered reentering
  """)

fn is_come(word: Str) -> Bool { word is "come" | "comes" | "came" | "coming" }

// Whether it speaks of returning, reappearing, or coming back, in or on.
pub fn Clause.is_return(self) -> Bool {
  @movement is some(:comes | :may_come)
    and (return_verbs.has(@verb[0].key) or is_come(@verb[0].key))
}

// A word that can stand inside a verb, as in "comes straight back" or "comes running in".
fn is_adverb(token: Token) -> Bool {
  people.is_manner(token)
    or token.key is "straight" | ","
    or token.key.ends_with("ly")
    or token.key.ends_with("ing")
}

// Like `verb_at`, but also finds a verb that may bring someone on, whatever follows it.
fn possible_verb_at(sentence: [Token], start: Size) -> Verb? {
  if verb_at(sentence, start) is some(verb) { return verb }
  word = sentence[start].key
  if return_verbs.has(word) or everyday_verb(word) == :comes {
    return Verb { movement: :may_come, end: start + 1 }
  }

  if not is_come(word) and not motion_verbs.has(word) { return none }
  last = start + 1 + try sentence[start + 1..].find_where(token => not is_adverb(token))
  is_inward = particle(sentence[last].key) == :comes
    or (sentence[last].key == "on" and word is not "go" | "goes")
    or (sentence[last].key is "onto" | "on-stage" | "into" | "inside" and is_come(word))
  if is_inward { Verb { movement: :may_come, end: last + 1 } } else { none }
}

// Finds the word that ends one clause, among those between two verbs. In "Exit Ann, Bob and Cy
// enter", Bob could belong to either, so he goes with the verb that keeps him on stage.
fn boundary(between: [Token], next: Movement) -> Size? {
  if between.find_where(is_conjunction) is some(at) { return at }
  if next == :goes or (between.last() is some(last) and is_joiner(last)) {
    between.find_last_where(is_joiner)
  } else {
    between.find_where(is_joiner)
  }
}

fn split_sentence(sentence: [Token], find_verb: fn([Token], Size) -> Verb?) -> List<Clause> {
  var clauses = List<Clause>(), clause = Clause { before: sentence, sentence }
  for at in 0..sentence.size {
    if at < clause.earlier.size + clause.verb.size { continue }
    verb = find_verb(sentence, at) else continue
    var before = sentence[..at]
    if clause.movement is not none {
      between = sentence[sentence.size - clause.after.size..at]
      joiner = boundary(between, verb.movement)
      clauses.push(Clause { ..clause, after: between[..joiner else between.size] })
      before = if joiner is some(found) { between[found + 1..] } else { [] }
    }

    clause = Clause {
      before,
      verb: sentence[at..verb.end],
      after: sentence[verb.end..],
      movement: verb.movement,
      sentence,
      earlier: sentence[..at],
      follows_exit: clause.follows_exit or clause.movement == :goes,
    }
  }

  clauses.push(clause)
  clauses
}

// A doubtful verb mustn't change how the rest is read, as it would in "Ann returns a book and
// exits". So it gets a clause of its own, whose words are in the other clauses too.
pub fn split(direction: [Token]) -> List<Clause> {
  var clauses = List<Clause>()
  for sentence in direction.split_where(token => token.key == ".") {
    if sentence.is_empty() { continue }
    doubtful = split_sentence(sentence, possible_verb_at).filter(each => each.movement == :may_come)
    clauses.append(
      (split_sentence(sentence, verb_at) + doubtful).sorted_by(each => each.earlier.size)
    )
  }

  clauses
}
