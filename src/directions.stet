// Turns a bracketed direction into events. Anyone who may have come on is counted, while an exit
// only takes people off if it has one of a few plain forms.
part entrances
part exits
part marks
part notes
part offstage
part phrases
part returns
part sounds
part stragglers
part subjects
part titles

import ./clauses { Clause }
import ./names { Names }
import ./offstage_words
import ./people { NameUse, Named, Party, are_known, individuals, known_roles }
import ./script { Event, Role }
import ./stage { Place }
import ./words { Token }

// Leaves out an event that would be about nobody.
fn add(edit events: List<Event>, take event: Event) {
  if event is not :business([])
      | :mention([])
      | :voice([])
      | :entrance([])
      | :possible_entrance([])
      | :exit([]) {
    events.push(event)
  }
}

// Adds those who are named but aren't `listed` in an event of their own.
fn add_named_in_passing(edit events: List<Event>, named: Named, listed: [Role]) {
  add(edit events, :possible_entrance(named.seen.filter(role => not listed.has(role))))
  add(edit events, :mention(named.spoken_of.filter(role => not listed.has(role))))
}

// Adds a clause in which nobody comes or goes.
fn add_business(edit events: List<Event>, names: Names, clause: [Token]) {
  found = whereabouts_in(names, clause)
  add(edit events, :business(found.acting))
  add_named_in_passing(edit events, found.named, found.acting + found.heard)
  add(edit events, :voice(found.heard))
}

// `tokens` is how it's to be read, and `word_count` is how many words were written.
data Sentence { tokens: List<Token>, word_count: Size }

fn sentences_of(names: Names, direction: Str) -> List<Sentence> {
  words.split(direction).split_where(token => token.key == ".").map(written => Sentence {
    tokens: without_from_offstage(names, with_enter_all(written)),
    word_count: written.count(token => token.is_word()),
  })
}

fn add_clause(
  edit events: List<Event>,
  edit names: Names,
  clause: Clause,
  edit implied: Implied,
  stragglers: Stragglers,
  places: [Place],
) {
  earlier = events.size
  match clause.movement {
    some(:comes) => add_entrance(edit events, edit names, clause)
    some(:goes) => add_exit(edit events, names, clause, implied, stragglers, places)
    some(:stays) | none => add_business(edit events, names, clause.before + clause.after)
    some(:may_come) => add_doubtful_entrance(edit events, edit names, clause)
  }

  if clause.movement is some(:comes) | none and clause.is_simultaneous() {
    delay_exits(edit events, earlier)
  }

  if may_undo_exit(events, clause) { add_return(edit events, names, clause) }

  // Once the direction has been about somebody, an exit with no names may be theirs. If they were
  // said to stay, "exeunt" still means all the rest.
  has_pronoun = clause.before.any(token => token.key is "he" | "she" | "they")
  if clause.movement == :stays {
    if not is_all_manner(names, clause.before) { implied.speaker = none }
  } else if events.size > earlier or has_pronoun {
    implied = Implied { speaker: none, everyone: false }
  }
}

fn read_sentences(
  edit names: Names,
  sentences: [Sentence],
  speaker: Role?,
  places: [Place],
) -> List<Event> {
  var events = List<Event>(), implied = Implied { speaker, everyone: true }, stays = List<Clause>()
  for sentence in sentences {
    parts = clauses.split(sentence.tokens)
    stragglers = stragglers_in(names, parts, implied.speaker)
    for clause in parts {
      add_clause(edit events, edit names, clause, edit implied, stragglers, places)
      if clause.movement == :stays { stays.push(clause) }
    }

    // "The boy bows" can't be told from "The clock strikes", so either may be about somebody.
    if sentence.word_count > 1 { implied = Implied { speaker: none, everyone: false } }
  }

  for clause in stays { apply_stay(edit events, names, clause) }

  events
}

// `speaker` is whoever a bare "Exit" would mean, and `places` is where each role was before the
// direction. A role is added to `names` for each newcomer.
pub fn interpret(
  edit names: Names,
  direction: Str,
  speaker: Role? = none,
  places: [Place] = [],
) -> List<Event> {
  // These three lines hold steps 2, 3 and 4 of offstage.stet, in turn.
  sentences = sentences_of(names, direction)
  events = read_sentences(edit names, sentences, speaker, places)
  place_those_spoken_of(events, names, direction)
}
