// Returns. An exit is undone by a later word for returning, unless that's plainly someone else's.
part of directions

fn may_undo_exit(events: [Event], clause: Clause) -> Bool {
  clause.is_return()
    and events.any(event => event is :exit(_) | :exit_all_but(_) | :unclear_exit(_))
}

// Adds a clause that speaks of returning, when the direction has already taken someone off.
fn add_return(edit events: List<Event>, names: Names, clause: Clause) {
  subject = plain_subject(names, clause)
  is_plain = not subject.is_empty()
    and not subject.any(party => party is :stranger(_))
    and not has_unnamed_company(clause.after)
  if not is_plain and events.last() != :unnamed_entrance { events.push(:unnamed_entrance) }
}
