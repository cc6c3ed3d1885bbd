// What each command prints. Text from the script goes through `format_table` or
// `replace_control_chars`, so that it can't send commands to a terminal.
import printf
import unicode
import ./play { Play }
import ./script { Role }
import ./stage
import ./warnings { Problem }

fn list_roles(play: Play, roles: [Role]) -> Text {
  roles.map(role => play.roles[role][..]).join(", ")
}

pub data Doubt { line: Size, message: Text }

// Every warning and remark, in the script's order. Roles with the same warning share a message.
pub fn doubts(play: Play) -> List<Doubt> {
  var affected = Map<(Size, Problem), List<Role>>()
  for role in 0..play.roles.size {
    for warning in warnings.for_role(play.beats, role) {
      affected.get_or_insert((play.beats[warning.at].line, warning.problem), []).push_unique(role)
    }
  }

  var all = play.remarks.map(((line, remark)) => Doubt { line, message: remark.message })
  for (line, problem), roles in affected {
    all.push(Doubt { line, message: "{list_roles(play, roles)}: {problem.message}" })
  }

  all.sorted_by(doubt => doubt.line)
}

pub fn check(found: [Doubt]) -> Text {
  if found.is_empty() { return "No warnings.\n" }
  found.map(doubt => "line {doubt.line}: {printf.replace_control_chars(doubt.message)}\n").join("")
}

// Lists who is on stage at each beat that's spoken.
fn present_at_speeches(play: Play) -> List<Text> {
  var present: List<Text> = List.filled(play.beats.size, "")
  for role, name in play.roles {
    for at, presence in stage.follow(play.beats, role) {
      if presence is :absent | :heard or play.beats[at].event is not :speech(_) | :voice(_) {
        continue
      }

      if not present[at].is_empty() { present[at].add(", ") }
      present[at].add(name)
      if presence == :presumed { present[at].add("?") }
    }
  }

  present
}

pub fn lines(play: Play) -> Text {
  present = present_at_speeches(play)
  var rows: List<List<Text>> = [["Line", "Speaker", "On stage"]]
  for at, beat in play.beats {
    if play.headings.get(at) is some(heading) { rows.push(["{beat.line}", "--", heading]) }
    if beat.event is :speech(speakers) | :voice(speakers) {
      var speaker: Text = if speakers.is_empty() { "ALL" } else { list_roles(play, speakers) }
      if beat.event is :voice(_) { speaker.add(" (off)") }
      rows.push([
        "{beat.line}",
        speaker,
        if present[at].is_empty() { "nobody" } else { present[at] },
      ])
    }
  }

  unicode.format_table(rows, [:right])
}
