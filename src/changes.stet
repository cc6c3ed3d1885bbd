// Lists the costume changes that a casting calls for.
import ./casting { Actor }
import ./rules { is_change, is_needed }
import ./script { Beat, Role, words_before }
import ./tracks { Appearance, Track }

// An actor's last beat as one role, their first as the next, and the words spoken in between.
pub data Change { actor: Size, from: Role, off: Size, to: Role, on: Size, words: Int }

// One of an actor's appearances.
data Turn { role: Role, appearance: Appearance }

pub spec fn never_meet(beats: [Beat], actor: [Role]) -> Bool {
  every one in actor {
    every other in actor {
      every at in 0..beats.size {
        one == other or not (is_needed(beats, one, at) and is_needed(beats, other, at))
      }
    }
  }
}

// Whether the turns are all of the actor's appearances, and nothing else.
spec fn is_evening(turns: [Turn], beats: [Beat], actor: [Role]) -> Bool {
  (every turn in turns {
    actor.has(turn.role) and turn.appearance.belongs_to(beats, turn.role)
  })
    and every role in actor {
      every at in 0..beats.size {
        if is_needed(beats, role, at) {
          any turn in turns {
            turn.role == role and turn.appearance.first <= at <= turn.appearance.last
          }
        }
      }
    }
}

fn evening(beats: [Beat], actor: [Role]) -> List<Turn> {
  claim is_evening(result, beats, actor)
  claim every later in 0..result.size {
    every earlier in 0..later {
      result[earlier].appearance.first <= result[later].appearance.first
    }
  }

  var turns = List<Turn>()
  for role in actor {
    turns.append(Track(beats, role).appearances.map(appearance => Turn { role, appearance }))
  }

  turns.sorted_by(turn => turn.appearance.first)
}

// Whether an actor with these roles has to make this change, and has that many words for it.
pub spec fn Change.is_real(self, beats: [Beat], roles: [Role]) -> Bool {
  is_change(beats, roles, @from, @off, @to, @on)
    and @words == words_before(beats, @on) - words_before(beats, @off + 1)
}

// Whether each turn is over before the next begins. A role that's given twice repeats its turns.
spec fn is_sequence(turns: [Turn]) -> Bool {
  every later in 0..turns.size {
    every earlier in 0..later {
      turns[earlier] == turns[later]
        or turns[earlier].appearance.last < turns[later].appearance.first
    }
  }
}

// Between two turns that follow each other, the actor is free.
proof fn neighbors_are_a_change(beats: [Beat], actor: [Role], turns: [Turn], at: Int) {
  require is_evening(turns, beats, actor), is_sequence(turns), 1 <= at < turns.size
  require turns[at - 1].role != turns[at].role
  claim is_change(
    beats,
    actor,
    turns[at - 1].role,
    turns[at - 1].appearance.last,
    turns[at].role,
    turns[at].appearance.first,
  )
}

proof fn a_change_is_of_neighbors(beats: [Beat], actor: [Role], turns: [Turn], change: Change) {
  require is_evening(turns, beats, actor), is_sequence(turns), change.is_real(beats, actor)
  claim any at in 1..turns.size { change == change_of(change.actor, turns[at - 1], turns[at]) }
}

fn change_of(actor: Size, off: Turn, on: Turn) -> Change {
  Change {
    actor,
    from: off.role,
    off: off.appearance.last,
    to: on.role,
    on: on.appearance.first,
    words: tracks.words_between(off.appearance, on.appearance),
  }
}

fn of_actor(beats: [Beat], actor: Size, roles: [Role]) -> List<Change> {
  proved require never_meet(beats, roles)
  claim every change in result { change.actor == actor and change.is_real(beats, roles) }
  claim every change: Change {
    if change.actor == actor and change.is_real(beats, roles) { result.has(change) }
  }

  claim every later in 0..result.size {
    every earlier in 0..later { result[earlier].off < result[later].off }
  }

  turns = evening(beats, roles)

  var found = List<Change>()
  for at in 1..turns.size {
    invariant every k in 1..at {
      if turns[k - 1].role != turns[k].role { found.has(change_of(actor, turns[k - 1], turns[k])) }
    }

    invariant every change in found { change.off < turns[at - 1].appearance.first }

    if turns[at - 1].role != turns[at].role {
      proof neighbors_are_a_change(beats, roles, turns, at)
      found.push(change_of(actor, turns[at - 1], turns[at]))
    }
  }

  prove every change: Change {
    if change.actor == actor and change.is_real(beats, roles) { found.has(change) }
  } by {
    a_change_is_of_neighbors(beats, roles, turns, change)
  }

  found
}

// Lists every costume change, the tightest first.
pub fn list(beats: [Beat], actors: [Actor]) -> List<Change> {
  proved require every roles in actors { never_meet(beats, roles) }

  // Every change that an actor has to make is listed once, and nothing else is.
  claim every change: Change {
    result.count_of(change)
      == if change.actor < actors.size and change.is_real(beats, actors[change.actor]) {
        1
      } else {
        0
      }
  }

  claim every later in 0..result.size {
    every earlier in 0..later { result[earlier].words <= result[later].words }
  }

  var all = List<Change>()
  for actor, roles in actors {
    invariant every change: Change {
      all.count_of(change)
        == if change.actor < actor and change.is_real(beats, actors[change.actor]) { 1 } else { 0 }
    }

    all.append(of_actor(beats, actor, roles))
  }

  all.sorted_by(change => (change.words, change.off))
}
