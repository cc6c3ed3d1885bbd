// What the tests of several subjects share. Those that read one direction use directions.tests, and
// those that run the command use main.tests.
import ./conditions { Member }
import ./play { Play }
import ./script { Event, Role }
import ./stage { Presence }

pub fn events_in(text: Str) -> List<Event> { Play(text).beats.map(beat => beat.event) }

// Where each role is at the last beat of a script.
pub fn presence_at_end(text: Str) -> Map<Text, Presence> {
  play = Play(text)
  var found = Map<Text, Presence>()
  for role, name in play.roles {
    found[name] = stage.follow(play.beats, role).last() else panic("the script has a beat")
  }

  found
}

// Who is present once the direction is over. Before it, Bob has left, and Ann has spoken.
pub fn present_after(direction: Str) -> Set<Text> {
  text = "CY: Hi\nSCENE 2\n[Enter Ann and Bob]\n[Exit Bob]\nANN: Hi\n[{direction}]\nANN: Hi"
  Set.of(presence_at_end(text).filter_map((name, presence) => {
    if presence is :present | :presumed { some(name) } else { none }
  }))
}

// Each of the ways in which an entrance may go on.
pub fn how_or_when() -> Text {
  each(
    " at once",
    " a moment later",
    " the next morning",
    " carrying a lamp",
    " soaked",
    " at the window",
    " to great applause",
    " looking offstage",
    ", Ann watching",
    " from offstage",
    ", from off stage",
    ", unseen",
  )
}

pub fn member(
  plays: [Role] = [],
  only: List<Role>? = none,
  at_most: conditions.Limit? = none,
) -> Member {
  Member { name: "", line: 1, plays, only, at_most }
}
