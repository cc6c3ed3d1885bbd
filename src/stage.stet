// Follows a role through the script, to find where it is at every beat. Any doubt is settled in
// favor of being present, since that can cost a doubling but can't strand an actor.
import ./rules
import ./script { Beat, Event, Role }

// Where a role is between two beats. `nearby` means that it was on or heard earlier in this scene.
pub type Place = away | nearby | on | maybe_on

pub fn Place.is_present(self) -> Bool { self is :on | :maybe_on }

// Whether the event only makes sense if the role is already on stage.
fn shows_on_stage(event: Event, role: Role) -> Bool {
  event is :speech(roles) | :business(roles) and roles.has(role)
}

fn takes_off(event: Event, role: Role) -> Bool {
  match event {
    :exit(roles) => roles.has(role)
    :exit_all_but(roles) => not roles.has(role)
    else => event is :new_scene
  }
}

pub fn Place.after(self, event: Event, role: Role) -> Place {
  // After an unclear exit, the character counts as still present.
  claim if event is :unclear_exit(_) { result.is_present() == @is_present() }

  // Dialogue moves nobody but its speaker, and a voice from offstage doesn't even do that.
  claim if event is :speech(speakers) {
    result == if speakers.has(role) { :on } else { self }
  }

  claim if event is :voice(_) { result == self or (self == :away and result == :nearby) }
  claim if event is :mention(_) { result == self }

  // Whoever may have entered is present, until a clear exit or a new scene takes them off.
  claim if event is :entrance(roles) | :possible_entrance(roles) and roles.has(role) {
    result.is_present()
  }

  claim if @is_present() { result.is_present() == not rules.is_dismissed(event, role) }
  claim if event is :business(roles) and roles.has(role) { result == :on }

  // Nobody is taken off by someone else's exit, or by one that makes an exception of them.
  claim if event is :exit(roles) and not roles.has(role) { result == self }
  claim if event is :exit_all_but(roles) and roles.has(role) { result == self }

  match event {
    :speech(roles) | :business(roles) | :entrance(roles) => if roles.has(role) { :on } else { self }
    :voice(roles) => if roles.has(role) and self == :away { :nearby } else { self }
    :mention(_) => self
    :possible_entrance(roles) => if roles.has(role) and self != :on { :maybe_on } else { self }
    :unnamed_entrance => if self == :nearby { :maybe_on } else { self }
    :exit(_) | :exit_all_but(_) => if @is_present() and takes_off(event, role) {
      :nearby
    } else {
      self
    }
    :unclear_exit(roles) => {
      if self == :on and (roles.is_empty() or roles.has(role)) { :maybe_on } else { self }
    }
    :new_scene => :away
  }
}

// Whether this is where the rules put the role, once the first `count` beats are over.
pub spec fn Place.is_right(self, beats: [Beat], role: Role, count: Int) -> Bool {
  @is_present() == rules.is_on(beats, role, count)
    and (self == :on) == rules.is_surely_on(beats, role, count)
    and (self != :away) == rules.is_nearby(beats, role, count)
}

// What a role is doing during one beat. `presumed` counts as present, though the script is unclear.
pub type Presence = absent | heard | presumed | present

fn presence_during(event: Event, role: Role, before: Place) -> Presence {
  // A role is still on stage while it makes its exit.
  place = if event is :exit(_) | :exit_all_but(_) { before } else { before.after(event, role) }
  match place {
    :on => :present
    :maybe_on => :presumed
    :away | :nearby => if event is :voice(roles) and roles.has(role) { :heard } else { :absent }
  }
}

// Whether the script itself accounts for the role at this beat, with no entrance presumed.
spec fn is_accounted_for(beats: [Beat], role: Role, at: Int) -> Bool {
  rules.is_needed(beats, role, at) and not rules.lacks_entrance(beats, role, at)
}

// A role that turns up with no entrance could have come on at any time since it was last known to
// be off, so it's presumed to be there for all of that time.
fn presume_missing_entrances(edit presence: List<Presence>, beats: [Beat], role: Role) {
  require presence.size == beats.size
  proved require every at, was in presence { (was != :absent) == is_accounted_for(beats, role, at) }
  claim presence.size == beats.size
  claim every at, was in old presence {
    presence[at] == if rules.lacks_entrance(beats, role, at) { :presumed } else { was }
  }

  var lacks_entrance = false
  for at, beat in reverse beats {
    invariant lacks_entrance
      == (at < beats.size
        and (rules.is_seen(beats[at].event, role) or rules.lacks_entrance(beats, role, at)))

    // The later beats are finished, and the earlier ones are untouched.
    invariant every k, was in old presence {
      presence[k] == if k >= at and rules.lacks_entrance(beats, role, k) { :presumed } else { was }
    }

    if presence[at] != :absent or takes_off(beat.event, role) {
      lacks_entrance = shows_on_stage(beat.event, role)
    } else if lacks_entrance {
      presence[at] = :presumed
    }
  }
}

// Returns the role's presence at each beat.
pub fn follow(beats: [Beat], role: Role) -> List<Presence> {
  claim result.size == beats.size
  claim every at in 0..beats.size { (result[at] != :absent) == rules.is_needed(beats, role, at) }
  claim every at in 0..beats.size {
    (result[at] is :present | :presumed) == rules.is_on_stage(beats, role, at)
  }

  // Nobody is shown as certainly present at a spoken line if the script leaves any doubt.
  claim every at, beat in beats {
    if beat.event is :speech(_) | :voice(_) {
      (result[at] == :present) == rules.is_surely_on(beats, role, at + 1)
    }
  }

  var presence = List<Presence>(), place = Place.away
  for done, beat in beats {
    invariant presence.size == done and place.is_right(beats, role, done)

    // This pass finds everything but the time before a missing entrance.
    invariant every at, was in presence { (was != :absent) == is_accounted_for(beats, role, at) }

    presence.push(presence_during(beat.event, role, place))
    place = place.after(beat.event, role)
  }

  presume_missing_entrances(edit presence, beats, role)
  presence
}
