// Headings with no brackets. Their words may be a direction, or only the name of a place or a
// scene, so all that's kept of them is what puts a known role on stage or has it heard.
part of directions

// Adds what an event does to the first `count` roles, if anything.
fn add_for_known(edit events: List<Event>, event: Event, count: Size) {
  match event {
    :entrance(roles) => add(edit events, :entrance(among_first(roles, count)))
    :possible_entrance(roles) => add(edit events, :possible_entrance(among_first(roles, count)))
    :business(roles) => add(edit events, :business(among_first(roles, count)))
    :voice(roles) => add(edit events, :voice(among_first(roles, count)))
    :mention(_) => {}

    // The rest can only move those whom the heading has already counted.
    _ if events.is_empty() => {}
    :exit(roles) => add(edit events, :exit(among_first(roles, count)))
    :exit_all_but(roles) => events.push(:exit_all_but(among_first(roles, count)))
    :unclear_exit(roles) => {
      known = among_first(roles, count)
      if roles.is_empty() or not known.is_empty() { events.push(:unclear_exit(known)) }
    }
    :unnamed_entrance | :speech(_) | :new_scene => events.push(event)
  }
}

fn among_first(roles: [Role], count: Size) -> List<Role> { roles.filter(role => role < count) }

// A new name becomes a role only while the title is read. That's how "Enter Brown" finds MR BROWN.
pub fn interpret_title(names: Names, title: Str) -> List<Event> {
  var with_newcomers = copy names, events = List<Event>()

  // Like any direction, it's read once just for its new names.
  _ = interpret(edit with_newcomers, title)
  for event in interpret(edit with_newcomers, title) {
    add_for_known(edit events, event, names.roles.size)
  }

  events
}
