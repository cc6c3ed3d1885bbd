// Compares the printed reports with a plain model of the stage, on scripts written at random.
import ./company_file
import ./company_model { Audition }
import ./model { Stage }
import ./rehearsal { Step, rehearse }

type Gap = Int where 0 <= it <= 9

// The rows of a printed table, without its heading.
fn rows_of(printed: Str) -> List<List<Text>> {
  printed.lines()[1..].map(row => {
    row.split_text("  ").filter(cell => not cell.is_blank()).map(cell => "{cell.trim()}")
  })
}

// Nothing says in what order a group's members are listed as speakers.
fn with_speakers_sorted(cell: Str) -> Text {
  speakers = cell.trim_suffix(" (off)")
  "{speakers.split_text(", ").list().sorted().join(", ")}{cell[speakers.size..]}"
}

test "lines agrees with the model" (steps: List<Step>) {
  (parsed, stage) = rehearse(steps)
  var expected = List<List<Text>>()
  for moment in stage.moments {
    if moment.heading is some(heading) { expected.push(["{moment.line}", "--", heading]) }
    if moment.words == 0 { continue }
    speakers: Text = if moment.speakers.is_empty() {
      "ALL"
    } else {
      moment.speakers.sorted().join(", ")
    }

    present = stage.cast
      .filter(person => moment.present.has(person))
      .map(person => if moment.certain.has(person) { "{person}" } else { "{person}?" })
    expected.push([
      "{moment.line}",
      if moment.is_offstage { "{speakers} (off)" } else { speakers },
      if present.is_empty() { "nobody" } else { present.join(", ") },
    ])
  }

  var rows = rows_of(lines(parsed))
  for edit row in rows { row[1] = with_speakers_sorted(row[1]) }
  expect rows == expected
}

// The warnings in any order. People who have the same one on a line share it.
fn warnings_of(stage: Stage) -> List<Text> {
  var expected = stage.speeches_by_nobody().map(line => "line {line}: ALL: speaks without entering")
  for complaint in stage.complaints {
    people =
      stage.cast.filter(person => stage.complaints.has(model.Complaint { ..complaint, person }))
    about = if people.is_empty() { "" } else { "{people.join(", ")}: " }
    expected.push_unique("line {complaint.line}: {about}{complaint.message}")
  }

  expected
}

test "check agrees with the model" (steps: List<Step>) {
  (parsed, stage) = rehearse(steps)
  found = doubts(parsed)
  expected: List<Text> = if warnings_of(stage).is_empty() {
    ["No warnings."]
  } else {
    warnings_of(stage)
  }

  expect check(found).lines().map(row => "{row}").sorted() == expected.sorted()
  expect found.map(doubt => doubt.line).is_sorted()
}

test "a speech by ALL is reported once, at the first line where lines shows it with nobody" {
  label = each("ALL", "BOTH", "EVERYONE", "OMNES", "ALL (off)", "ALL (entering)", "ALL and BOB")
  before =
    each("", "[Enter Ann]", "[Enter Ann] [He exits]", "[Enter Ann] [Exit Ann]", "ANN (off): a")
  speech =
    each("a", "...", "\na", "a\nb (gaily) c", "a [Exeunt]\nb\nc", "a [Enter Cy]\nb [Exeunt] c")
  after = each("", "ANN: a")
  parsed = Play("{before}\n{label}: {speech}\n{after}\nSCENE 2\n[Enter Bob]\nBOB: a")
  unpeopled = rows_of(lines(parsed)).filter(row => row[1..] == ["ALL", "nobody"])
  reported = check(doubts(parsed)).lines().filter(row => row.contains("ALL")).map(row => "{row}")
  expect reported
    == unpeopled.first_items(1).map(row => "line {row[0]}: ALL: speaks without entering")
}

test "each of several speeches by ALL is reported" {
  expect check(doubts(Play("ANN (off): a\nALL: b\nc\nALL: d")))
    == "line 2: ALL: speaks without entering\nline 4: ALL: speaks without entering\n"
}

test "roles agrees with the model" (steps: List<Step>) {
  (parsed, stage) = rehearse(steps)
  var expected = List<List<Text>>()
  for person in stage.cast {
    runs = stage.appearances(person)
    if runs.is_empty() { expected.push([person, "-", "-", "-", "never appears"]) }
    for count, (first, last) in runs {
      during = stage.moments[first..last + 1].filter(moment => moment.present.has(person))
      expected.push([
        person,
        "{stage.moments[first].line}",
        "{stage.moments[last].line}",
        if count == 0 { "-" } else { "{stage.words_between(runs[count - 1].1, first)}" },
        if during.is_empty() {
          "voice only"
        } else if during.all(moment => moment.certain.has(person)) {
          "on stage"
        } else {
          "partly presumed"
        },
      ])
    }
  }

  expect rows_of(appearances(parsed)) == expected
}

// What could truly be said of where two roles come closest. Several places may tie.
fn closest_places(stage: Stage, a: Str, b: Str) -> List<Text> {
  if stage.moments.first_where(moment => moment.needs(a) and moment.needs(b)) is some(meeting) {
    return ["together at line {meeting.line}"]
  }

  least = stage.leeway(a, b)
  if least == Int.max_value() { return ["one never appears"] }
  var places = List<Text>()
  for one in stage.appearances(a) {
    for other in stage.appearances(b) {
      (off, on) = if one < other { (one.1, other.0) } else { (other.1, one.0) }
      if stage.words_between(off, on) != least { continue }
      lines_between = "from line {stage.moments[off].line} to {stage.moments[on].line}"
      places.push("{least.with_noun("word", "words")}, {lines_between}")
    }
  }

  places
}

test "pairs agrees with the model" (steps: List<Step>, gap: Gap) {
  (parsed, stage) = rehearse(steps)
  var expected = List<List<Text>>()
  for at, a in stage.cast {
    for b in stage.cast[at + 1..] {
      expected.push([a, b, if stage.leeway(a, b) >= gap { "yes" } else { "no" }])
    }
  }

  rows = rows_of(pairs(parsed, gap, true))
  expect rows.map(row => copy row[..3]) == expected
  for row in rows { expect closest_places(stage, row[0], row[1]).has(row[3]) }
  expect rows_of(pairs(parsed, gap, false)) == rows.filter(row => row[2] == "yes")
}

fn change_row(stage: Stage, change: model.Change) -> List<Text> {
  (off, on) = (stage.moments[change.off].line, stage.moments[change.on].line)
  ["{change.words}", "{change.actor}", change.from, "{off}", change.to, "{on}"]
}

// Cuts a few roles from the play, and returns their names too.
fn draw_cut(parsed: Play) -> (Play, List<Text>) {
  (list, cut) = company_model.draw_list(3)
  (parsed.without(parsed.names.roles_listed(list)), cut)
}

fn cut_section(whole: Stage, cut: [Text]) -> Text {
  "Cut: {whole.cast.filter(role => cut.has(role)).join(", ")}"
}

fn expect_cast(parsed: Play, whole: Stage, cut: [Text], gap: Gap, max_changes: u8) {
  stage = whole.without(cut)
  var sections = cast(parsed, gap, max_changes).trim_end().split_text("\n\n").map(each => "{each}")
  actors = rows_of(sections.remove(1))
  company = actors.map(row => row[1].split_text(", ").map(role => "{role}"))
  expect stage.best_companies(gap).has(company)
  expect actors.map(row => row[0]) == List.filled_by(actors.size, at => "{at + 1}")

  if not cut.is_empty() { expect sections.remove(1) == cut_section(whole, cut) }

  all_changes = stage.changes(company)
  shown = all_changes.first_items(max_changes)
  if not shown.is_empty() {
    (title, printed) = sections.remove(1).cut('\n')
    expect title == "Tightest costume changes ({shown.size} of {all_changes.size}):"
    expect rows_of(printed else "") == shown.map(change => change_row(stage, change))
  }

  sizes = "{company.size.with_noun("actor", "actors")} can play {stage.cast.size.with_noun("role", "roles")}"
  var expected: List<Text> = ["{sizes}, with a changing gap of {gap.with_noun("word", "words")}."]
  count = warnings_of(whole).size
  if count > 0 {
    expected.push("The script has {count.with_noun("warning", "warnings")}. See `doubling check`.")
  }

  expect sections == expected
}

test "cast agrees with the model" (steps: List<Step>, gap: Gap, max_changes: u8) {
  (parsed, stage) = rehearse(steps)
  expect_cast(parsed, stage, [], gap, max_changes)
}

test "cast agrees with the model when roles are cut" (
  steps: List<Step>,
  gap: Gap,
  max_changes: u8,
) {
  (parsed, stage) = rehearse(steps)
  (shorter, cut) = draw_cut(parsed)
  expect_cast(shorter, stage, cut, gap, max_changes)
}

// Expects that the actors obey the file, and that no others would meet its three aims better.
fn expect_best(audition: Audition, stage: Stage, actors: [List<Text>]) {
  expect actors.join([]).sorted() == stage.cast.sorted()
  for actor, roles in actors {
    for at, role in roles { expect audition.may_add(actor, roles[..at], role) }
  }

  new_actors = actors.size - audition.players.size
  expect new_actors == 0 or not audition.can_cast(new_actors - 1)

  tightest = stage.changes(actors)
    .first_where(change => {
      not (audition.is_fixed(change.from) and audition.is_fixed(change.to))
    })?.words

  if tightest is some(words) { expect not audition.can_cast(new_actors, words + 1) }

  spare =
    actors.filter(roles => roles.size > 1).join([]).filter(role => not audition.is_fixed(role))
  for actor, roles in actors {
    if roles.is_empty() {
      expect not spare.any(role => audition.may_add(actor, [], role))
    }
  }
}

fn expect_company_cast(parsed: Play, whole: Stage, cut: [Text], gap: Gap) {
  stage = whole.without(cut)
  (file, players) = company_model.draw_company()
  audition = Audition(stage, players, gap)
  members = company_file.read(file, parsed.names)
  plays_a_cut_role = cut.any(role => audition.is_fixed(role))
  if plays_a_cut_role or not audition.can_cast(stage.cast.size) {
    expect cast_company(parsed, members, gap, 1000) fails Contradiction { .. }
    return
  }

  report = cast_company(parsed, members, gap, 1000)
  sections = report.text.trim_end().split_text("\n\n").list()
  rows = rows_of(sections[1])
  actors =
    rows.map(row => row[1].split_text(", ").filter(role => role != "-").map(role => "{role}"))
  expect_best(audition, stage, actors)
  if not cut.is_empty() { expect sections[2] == cut_section(whole, cut) }

  added = List.filled_by(report.new_actors, at => "+{at + 1}")
  expect rows.map(row => row[0]) == players.map(player => player.name) + added
  positions = actors.map(roles => roles.filter_map(role => stage.cast.find(role)))
  expect positions.all(roles => roles.is_sorted()) and positions[players.size..].is_sorted()

  verdict: Text = match added.size {
    0 => "can play"
    1 => "needs 1 more actor to play"
    else => "needs {added.size} more actors to play"
  }

  count = stage.cast.size.with_noun("role", "roles")
  expect sections[0]
    == "The company of {players.size} {verdict} {count}, with a changing gap of {gap.with_noun("word", "words")}."

  expected = stage.changes(actors).map(change => {
    var row = change_row(stage, change)
    row[1] = rows[change.actor - 1][0]
    row
  })

  printed = sections.filter_map(section => section.strip_prefix("Tightest")?.cut('\n').1)
  expect printed.flat_map(table => rows_of(table)) == expected
}

test "casting a company agrees with the model" (steps: List<Step>, gap: Gap) {
  (parsed, stage) = rehearse(steps)
  expect_company_cast(parsed, stage, [], gap)
}

test "casting a company agrees with the model when roles are cut" (steps: List<Step>, gap: Gap) {
  (parsed, stage) = rehearse(steps)
  (shorter, cut) = draw_cut(parsed)
  expect_company_cast(shorter, stage, cut, gap)
}

const vocabulary: Str = """
  Enter enters exit exits Exeunt leaves runs in out all but except Manet remains and as with then
  returns returning comes back on from offstage off stage calls appears followed by he carrying later
  who the a two of Ann Bob's Lords Lord Stranger slowly within , . ? = ( ) ][ Scene 1
  """

test "no jumble of words in a direction crashes the program" (picks: List<u8>) {
  choices = vocabulary.words().list()
  direction = picks.map(pick => choices[Int(pick) % choices.size]).join(" ")
  parsed = Play("ANN: a\nBOB: b\n1 LORD: c\n2 LORD: d\n[{direction}]") catch _ {
    expect direction.has('=')
    return
  }

  // A definition may have made ANN a second name for some other role.
  expect parsed.roles.has("ANN") or direction.has('=')
  company = cast(parsed, 0, 10)
  expect parsed.roles.all(role => company.contains(role))
}

test "no report lets a script send commands to the terminal" {
  control = each("\u{1b}c", "\u{7}", "\u{9b}2J")
  parsed = Play("SCENE 1. A{control}B\n[Enter Ann{control}]\nANN: Hi [Exit]\nBOB{control}: Hi")
  report = each(
    lines(parsed),
    appearances(parsed),
    pairs(parsed, 0, true),
    cast(parsed, 0, 10),
    cast(parsed.without(each([0], [1])), 0, 10),
    check(doubts(parsed)),
  )
  expect report.contains("BOB")
  expect report.char_list().all(c => c == '\n' or not c.is_unsafe_to_print())
}

// Pairs of roles that meet. No three all meet each other, yet each round calls for one more actor,
// which defeats the search. This is Mycielski's construction.
fn awkward_meetings(rounds: Int) -> List<(Int, Int)> {
  var meetings: List<(Int, Int)> = [(0, 1)], count = 2
  for _ in 0..rounds {
    for (a, b) in copy meetings { meetings.extend([(a, b + count), (a + count, b)]) }
    for role in count..2 * count { meetings.push((role, 2 * count)) }
    count = 2 * count + 1
  }

  meetings
}

test "cast says when it gives up the search, and still keeps apart those who meet" {
  set_time_limit(120s)
  meetings = awkward_meetings(4).map(((a, b)) => ("R{a.zero_pad(2)}", "R{b.zero_pad(2)}"))
  script = meetings.map(((a, b)) => "[Enter {a} and {b}] [Exeunt]").join("\n")
  report = cast(Play(script), 0, 0).lines().map(row => "{row}")
  expect report[..2] == [
    "6 actors can play 47 roles, with a changing gap of 0 words.",
    "The search was cut short, so fewer might do.",
  ]
  for (a, b) in meetings {
    expect not report.any(row => row.contains(a) and row.contains(b))
  }
}
