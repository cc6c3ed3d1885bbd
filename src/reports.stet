// What each command prints. Text from the script goes through `format_table` or
// `replace_control_chars`, so that it can't send commands to a terminal.
import printf
import unicode
import ./casting { Actor, Casting }
import ./changes { Change }
import ./conditions { Contradiction, Member }
import ./play { Play }
import ./script { Role }
import ./stage { Presence }
import ./tracks { Appearance, Track }
import ./warnings { Problem }

fn list_roles(play: Play, roles: [Role]) -> Text {
  roles.map(role => play.roles[role][..]).join(", ")
}

pub data Doubt { line: Size, message: Text }

// Every warning and remark, in the script's order. Roles with the same warning share a message.
pub fn doubts(play: Play) -> List<Doubt> {
  var affected = Map<(Size, Problem), List<Role>>()
  for role in 0..play.roles.size {
    for warning in warnings.for_role(play.beats, role) {
      affected.get_or_insert((play.beats[warning.at].line, warning.problem), []).push_unique(role)
    }
  }

  var all = play.remarks.map(((line, remark)) => Doubt { line, message: remark.message })
  for (line, problem), roles in affected {
    all.push(Doubt { line, message: "{list_roles(play, roles)}: {problem.message}" })
  }

  for at in warnings.for_all(play.beats, play.roles.size) {
    message = "ALL: {Problem.speaks_without_entering.message}"
    all.push(Doubt { line: play.beats[at].line, message })
  }

  all.sorted_by(doubt => doubt.line)
}

pub fn check(found: [Doubt]) -> Text {
  if found.is_empty() { return "No warnings.\n" }
  found.map(doubt => "line {doubt.line}: {printf.replace_control_chars(doubt.message)}\n").join("")
}

// Lists who is on stage at each beat that's spoken.
fn present_at_speeches(play: Play) -> List<Text> {
  var present: List<Text> = List.filled(play.beats.size, "")
  for role, name in play.roles {
    for at, presence in stage.follow(play.beats, role) {
      if presence is :absent | :heard or play.beats[at].event is not :speech(_) | :voice(_) {
        continue
      }

      if not present[at].is_empty() { present[at].add(", ") }
      present[at].add(name)
      if presence == :presumed { present[at].add("?") }
    }
  }

  present
}

pub fn lines(play: Play) -> Text {
  present = present_at_speeches(play)
  var rows: List<List<Text>> = [["Line", "Speaker", "On stage"]]
  for at, beat in play.beats {
    if play.headings.get(at) is some(heading) { rows.push(["{beat.line}", "--", heading]) }
    if beat.event is :speech(speakers) | :voice(speakers) {
      var speaker: Text = if speakers.is_empty() { "ALL" } else { list_roles(play, speakers) }
      if beat.event is :voice(_) { speaker.add(" (off)") }
      rows.push([
        "{beat.line}",
        speaker,
        if present[at].is_empty() { "nobody" } else { present[at] },
      ])
    }
  }

  unicode.format_table(rows, [:right])
}

fn first_line(play: Play, appearance: Appearance) -> Size { play.beats[appearance.first].line }
fn last_line(play: Play, appearance: Appearance) -> Size { play.beats[appearance.last].line }

fn describe(during: [Presence]) -> Str {
  if during.has(:presumed) {
    "partly presumed"
  } else if during.has(:present) {
    "on stage"
  } else {
    "voice only"
  }
}

pub fn appearances(play: Play) -> Text {
  var rows: List<List<Text>> = [["Role", "From line", "To line", "Words since last", "Appearance"]]
  for role, name in play.roles {
    presence = stage.follow(play.beats, role)
    track = Track(play.beats, role)
    if track.appearances.is_empty() { rows.push([name, "-", "-", "-", "never appears"]) }
    for at, appearance in track.appearances {
      rows.push([
        name,
        "{first_line(play, appearance)}",
        "{last_line(play, appearance)}",
        if at == 0 {
          "-"
        } else {
          "{tracks.words_between(track.appearances[at - 1], appearance)}"
        },
        describe(presence[appearance.first..appearance.last + 1]),
      ])
    }
  }

  unicode.format_table(rows, [:left, :right, :right, :right])
}

fn describe_closest(play: Play, one: Track, other: Track) -> Text {
  (a, b) = tracks.closest(one, other) else return "one never appears"
  (earlier, later) = if a.first <= b.first { (a, b) } else { (b, a) }
  between = tracks.words_between(a, b)
  if between == tracks.overlap { return "together at line {first_line(play, later)}" }
  "{between.with_noun("word", "words")}, from line {last_line(play, earlier)} to {first_line(play, later)}"
}

pub fn pairs(play: Play, gap: Size, shows_all: Bool) -> Text {
  all_tracks = tracks.of_every_role(play.beats, play.roles.size)
  var rows: List<List<Text>> = [["Role", "With", "Doubles", "Closest"]]
  for a, one in all_tracks {
    for b in a + 1..all_tracks.size {
      doubles = tracks.can_double(one, all_tracks[b], gap)
      if not doubles and not shows_all { continue }
      closest = describe_closest(play, one, all_tracks[b])
      rows.push([play.roles[a], play.roles[b], if doubles { "yes" } else { "no" }, closest])
    }
  }

  if rows.size == 1 { "No two roles can be doubled.\n" } else { unicode.format_table(rows, []) }
}

// What the tables call each actor.
data ActorColumn { labels: List<Text>, align: unicode.Align }

fn company_table(play: Play, actors: [Actor], column: ActorColumn) -> Text {
  var rows: List<List<Text>> = [["Actor", "Roles"]]
  for at, actor in actors {
    rows.push([column.labels[at], if actor.is_empty() { "-" } else { list_roles(play, actor) }])
  }

  unicode.format_table(rows, [column.align])
}

fn changes_table(play: Play, shown: [Change], column: ActorColumn) -> Text {
  var rows: List<List<Text>> = [["Words", "Actor", "Off as", "At line", "On as", "At line"]]
  for change in shown {
    rows.push([
      "{change.words}",
      column.labels[change.actor],
      play.roles[change.from],
      "{play.beats[change.off].line}",
      play.roles[change.to],
      "{play.beats[change.on].line}",
    ])
  }

  unicode.format_table(rows, [:right, column.align, :left, :right, :left, :right])
}

// All of the report that follows its opening words, which are such as "5 actors can play".
fn describe_casting(
  play: Play,
  proposal: Casting,
  column: ActorColumn,
  gap: Size,
  max_changes: Size,
) -> Text {
  proved require every roles in proposal.actors { changes.never_meet(play.beats, roles) }

  actors = proposal.actors
  var report = (play.roles.size - play.cut.size).with_noun("role", "roles")
  report.add(", with a changing gap of {gap.with_noun("word", "words")}.\n")
  if not proposal.is_smallest { report.add("The search was cut short, so fewer might do.\n") }
  report.add("\n{company_table(play, actors, column)}")
  if not play.cut.is_empty() {
    report.add("\nCut: {printf.replace_control_chars(list_roles(play, play.cut))}\n")
  }

  all_changes = changes.list(play.beats, actors)
  shown = all_changes.first_items(max_changes)
  if not shown.is_empty() {
    report.add("\nTightest costume changes ({shown.size} of {all_changes.size}):\n")
    report.add(changes_table(play, shown, column))
  }

  doubt_count = doubts(play).size
  if doubt_count > 0 {
    report.add(
      "\nThe script has {doubt_count.with_noun("warning", "warnings")}. See `doubling check`.\n"
    )
  }

  report
}

pub fn cast(play: Play, gap: Size, max_changes: Size) -> Text {
  proposal = casting.propose(play.beats, play.roles.size, gap, play.cut)
  size = proposal.actors.size
  column = ActorColumn { labels: List.filled_by(size, at => "{at + 1}"), align: :right }
  rest = describe_casting(play, proposal, column, gap, max_changes)
  "{size.with_noun("actor", "actors")} can play {rest}"
}

pub data CompanyReport { text: Text, new_actors: Size }

pub fn cast_company(play: Play, members: [Member], gap: Size, max_changes: Size) -> CompanyReport {
  proposal = casting.propose_for(members, play.beats, play.roles.size, gap, play.cut)
  new_actors = proposal.actors.size - members.size
  labels = members.map(member => member.name) + List.filled_by(new_actors, at => "+{at + 1}")
  rest = describe_casting(play, proposal, ActorColumn { labels, align: :left }, gap, max_changes)
  verdict: Text = if new_actors == 0 {
    "can play"
  } else {
    "needs {new_actors.with_noun("more actor", "more actors")} to play"
  }

  CompanyReport { text: "The company of {members.size} {verdict} {rest}", new_actors }
}

// Says why an actor can't have the roles under their `plays`.
pub fn contradiction(play: Play, members: [Member], found: Contradiction) -> Text {
  member = members[found.member]
  reason: Text = match found.obstacle {
    :cut(role) => "{play.roles[role]}, which is cut"
    :taken(role, by) =>
      "{play.roles[role]}, and so does {members[by].name} on line {members[by].line}"
    :barred(role) => "{play.roles[role]}, which is also under \"never\""
    :too_many => "{member.plays.size} roles, which is more than \"at most\" allows"
    :clash(one, other) => {
      closest = describe_closest(play, Track(play.beats, one), Track(play.beats, other))
      "{play.roles[one]} and {play.roles[other]}, which can't be doubled: {closest}"
    }
  }

  "{member.name} plays {reason}"
}
