// Writes scripts at random, and compares the printed reports with a plain model of the stage.
import sim
import ./model { Stage }

type Person = ann | bob | cy | di
type Gap = Int where 0 <= it <= 9

type Step =
  | enter(Person, Person)
  | leave(Person)
  | errand(Person)  // They come on, go out and come back.
  | all_but(Person)
  | exeunt
  | exeunt_and_return
  | unclear_exit
  | shadow_exit(Person)
  | speak(speaker: Person, about: Person)
  | call(speaker: Person, about: Person)
  | scene

fn Person.label(self) -> Text { @name.upper_ascii() }

// A return, such as "comes back at once". `ending` is "s", "" or "ing".
fn coming_back(ending: Str) -> Text {
  come = if ending == "ing" { "coming" } else { "come{ending}" }
  verbs: List<Text> = [
    "return{ending}",
    "reappear{ending}",
    "re-enter{ending}",
    "{come} back",
    "{come} straight back",
    "{come} in",
    "{come} on",
  ]
  tails: List<Text> = [
    "",
    " at once",
    " a moment later",
    " carrying a tray",
    " the way it was planned",
    " to the table",
    " soaked, and sits",
    ", smiling",
  ]
  sim.one_of(verbs) + sim.one_of(tails)
}

// Each step takes one line, and each speech has three words.
fn Step.written(self) -> Text {
  forms: List<Text> = match self {
    :enter(a, b) => [
      "[Enter {a.label()} and {b.label()}.]",
      "[{a.label()} enters with {b.label()}]",
    ]
    :leave(a) => ["[Exit {a.label()}]", "[{a.label()} bows and goes out.]"]
    :errand(a) => [
      "[Enter {a.label()}] [{a.label()} goes out and {coming_back("s")}]",
      "[Enter {a.label()}] [{a.label()} exits, {coming_back("ing")}]",
      "[Enter {a.label()}] [Exit {a.label()}. She {coming_back("s")}.]",
    ]
    :exeunt_and_return => [
      "[Exeunt. They {coming_back("")}.]",
      "[All exit; both {coming_back("")}]",
    ]
    :all_but(a) => ["[Exeunt all but {a.label()}]", "[All except {a.label()} leave]"]
    :exeunt => ["[Exeunt]", "[All exit]"]
    :unclear_exit => ["[Someone exits]", "[Exeunt all but a few]"]
    :shadow_exit(a) => ["[Exit {a.label()}'s shadow]"]
    :speak(a, b) => [
      "{a.label()}: Exit {b.label()}, now.",
      "{a.label()}: Enter {b.label()}: quick!",
    ]
    :call(a, b) => ["{a.label()} [within]: Where is {b.label()}?"]
    :scene => ["SCENE 1"]
  }

  sim.one_of(forms)
}

// "Later" makes an exit unclear, unless a period or a plain "re-enters" comes between them.
fn is_hedged(errand: Str) -> Bool {
  errand.contains("later") and not errand.contains(". She") and not errand.contains("re-enters")
}

fn Step.perform(self, edit stage: Stage, written: Str) {
  match self {
    :enter(a, b) => stage.enter([a.label(), b.label()])
    :leave(a) => {
      stage.discover([a.label()])
      stage.leave([a.label()])
    }
    :errand(a) => {
      stage.enter([a.label()])
      if is_hedged(written) { stage.may_leave([a.label()]) } else { stage.leave([a.label()]) }
      stage.someone_returns()
    }
    :exeunt_and_return => {
      stage.all_leave_but([])
      stage.someone_returns()
    }
    :all_but(a) => {
      stage.discover([a.label()])
      stage.all_leave_but([a.label()])
    }
    :exeunt => stage.all_leave_but([])
    :unclear_exit => stage.may_leave(copy stage.cast)
    :shadow_exit(a) => {
      stage.mention([a.label()])
      stage.may_leave(copy stage.cast)
    }
    :speak(a, _) => stage.speak([a.label()], 3)
    :call(a, _) => stage.call([a.label()], 3)
    :scene => stage.new_scene()
  }
}

// Reads the script that these steps make, and performs them on the model.
fn rehearse(middle: [Step]) -> (Play, Stage) {
  // Everyone calls out first, which puts the roles in a known order, and a pause follows.
  var steps = Person.all.map(person => Step.call(person, person))
  steps.extend([Step.call(:di, :di); 3])
  steps.extend(middle)
  var stage = Stage { cast: Person.all.map(person => person.label()) }
  script = steps.map(step => step.written())
  for at, step in steps {
    stage.line = at + 1
    step.perform(edit stage, script[at])
  }

  (Play(script.join("\n")), stage)
}

// The rows of a printed table, without its heading.
fn rows_of(printed: Str) -> List<List<Text>> {
  printed.lines()[1..].map(row => {
    row.split_text("  ").filter(cell => not cell.is_blank()).map(cell => "{cell.trim()}")
  })
}

test "lines agrees with the model" (steps: List<Step>) {
  (parsed, stage) = rehearse(steps)
  var expected = List<List<Text>>()
  for moment in stage.moments {
    if moment.is_heading { expected.push(["{moment.line}", "--", "SCENE 1"]) }
    if moment.words == 0 { continue }
    present = stage.cast
      .filter(person => moment.present.has(person))
      .map(person => if moment.certain.has(person) { "{person}" } else { "{person}?" })
    expected.push([
      "{moment.line}",
      moment.speakers.join(", ") + if moment.is_offstage { " (off)" } else { "" },
      if present.is_empty() { "nobody" } else { present.join(", ") },
    ])
  }

  expect rows_of(lines(parsed)) == expected
}

// The warnings in any order. People who have the same one on a line share it.
fn warnings_of(stage: Stage) -> List<Text> {
  var expected = List<Text>()
  for complaint in stage.complaints {
    people =
      stage.cast.filter(person => stage.complaints.has(model.Complaint { ..complaint, person }))
    about = if people.is_empty() { "" } else { "{people.join(", ")}: " }
    expected.push_unique("line {complaint.line}: {about}{complaint.message}")
  }

  expected
}

test "check agrees with the model" (steps: List<Step>) {
  (parsed, stage) = rehearse(steps)
  found = doubts(parsed)
  expected: List<Text> = if stage.complaints.is_empty() {
    ["No warnings."]
  } else {
    warnings_of(stage)
  }

  expect check(found).lines().map(row => "{row}").sorted() == expected.sorted()
  expect found.map(doubt => doubt.line).is_sorted()
}

test "roles agrees with the model" (steps: List<Step>) {
  (parsed, stage) = rehearse(steps)
  var expected = List<List<Text>>()
  for person in stage.cast {
    runs = stage.appearances(person)
    for count, (first, last) in runs {
      during = stage.moments[first..last + 1].filter(moment => moment.present.has(person))
      expected.push([
        person,
        "{stage.moments[first].line}",
        "{stage.moments[last].line}",
        if count == 0 { "-" } else { "{stage.words_between(runs[count - 1].1, first)}" },
        if during.is_empty() {
          "voice only"
        } else if during.all(moment => moment.certain.has(person)) {
          "on stage"
        } else {
          "partly presumed"
        },
      ])
    }
  }

  expect rows_of(appearances(parsed)) == expected
}

// What could truly be said of where two roles come closest. Several places may tie.
fn closest_places(stage: Stage, a: Str, b: Str) -> List<Text> {
  if stage.moments.first_where(moment => moment.needs(a) and moment.needs(b)) is some(meeting) {
    return ["together at line {meeting.line}"]
  }

  least = stage.leeway(a, b)
  var places = List<Text>()
  for one in stage.appearances(a) {
    for other in stage.appearances(b) {
      (off, on) = if one < other { (one.1, other.0) } else { (other.1, one.0) }
      if stage.words_between(off, on) != least { continue }
      lines_between = "from line {stage.moments[off].line} to {stage.moments[on].line}"
      places.push("{least.with_noun("word", "words")}, {lines_between}")
    }
  }

  places
}

test "pairs agrees with the model" (steps: List<Step>, gap: Gap) {
  (parsed, stage) = rehearse(steps)
  var expected = List<List<Text>>()
  for at, a in stage.cast {
    for b in stage.cast[at + 1..] {
      expected.push([a, b, if stage.leeway(a, b) >= gap { "yes" } else { "no" }])
    }
  }

  rows = rows_of(pairs(parsed, gap, true))
  expect rows.map(row => copy row[..3]) == expected
  for row in rows { expect closest_places(stage, row[0], row[1]).has(row[3]) }
  expect rows_of(pairs(parsed, gap, false)) == rows.filter(row => row[2] == "yes")
}

fn change_row(stage: Stage, change: model.Change) -> List<Text> {
  (off, on) = (stage.moments[change.off].line, stage.moments[change.on].line)
  ["{change.words}", "{change.actor}", change.from, "{off}", change.to, "{on}"]
}

test "cast agrees with the model" (steps: List<Step>, gap: Gap, max_changes: u8) {
  (parsed, stage) = rehearse(steps)
  var sections = cast(parsed, gap, max_changes).trim_end().split_text("\n\n").map(each => "{each}")
  actors = rows_of(sections.remove(1))
  company = actors.map(row => row[1].split_text(", ").map(role => "{role}"))
  expect stage.best_companies(gap).has(company)
  expect actors.map(row => row[0]) == List.filled_by(actors.size, at => "{at + 1}")

  all_changes = stage.changes(company)
  shown = all_changes.first_items(max_changes)
  if not shown.is_empty() {
    (title, printed) = sections.remove(1).cut('\n')
    expect title == "Tightest costume changes ({shown.size} of {all_changes.size}):"
    expect rows_of(printed else "") == shown.map(change => change_row(stage, change))
  }

  sizes = "{company.size.with_noun("actor", "actors")} can play {stage.cast.size} roles"
  var expected: List<Text> = ["{sizes}, with a changing gap of {gap.with_noun("word", "words")}."]
  count = warnings_of(stage).size
  if count > 0 {
    expected.push("The script has {count.with_noun("warning", "warnings")}. See `doubling check`.")
  }

  expect sections == expected
}

const vocabulary: Str = """
  Enter enters exit exits Exeunt leaves runs in out all but except Manet remains and as with then
  returns returning comes back on from offstage off stage calls appears followed by he carrying later
  who the a two of Ann Bob's Lords Lord Stranger slowly within , . ? = ( ) ][ Scene 1
  """

test "no jumble of words in a direction crashes the program" (picks: List<u8>) {
  choices = vocabulary.words().list()
  direction = picks.map(pick => choices[Int(pick) % choices.size]).join(" ")
  parsed = Play("ANN: a\nBOB: b\n1 LORD: c\n2 LORD: d\n[{direction}]") catch _ {
    expect direction.has('=')
    return
  }

  // A definition may have made ANN a second name for some other role.
  expect parsed.roles.has("ANN") or direction.has('=')
  company = cast(parsed, 0, 10)
  expect parsed.roles.all(role => company.contains(role))
}
