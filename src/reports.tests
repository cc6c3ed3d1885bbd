// Writes scripts at random, and compares the printed reports with a plain model of the stage.
import sim

type Person = ann | bob | cy | di
type Gap = Int where 0 <= it <= 9

type Step =
  | enter(Person, Person)
  | leave(Person)
  | errand(Person)  // They come on, go out and come back.
  | all_but(Person)
  | exeunt
  | exeunt_and_return
  | unclear_exit(Person)
  | speak(speaker: Person, about: Person)
  | call(speaker: Person, about: Person)
  | scene

fn Person.label(self) -> Text { @name.upper_ascii() }

// A return, such as "comes back at once". `ending` is "s", "" or "ing".
fn coming_back(ending: Str) -> Text {
  come = if ending == "ing" { "coming" } else { "come{ending}" }
  verbs: List<Text> = [
    "return{ending}",
    "reappear{ending}",
    "re-enter{ending}",
    "{come} back",
    "{come} straight back",
    "{come} in",
    "{come} on",
  ]
  tails: List<Text> = [
    "",
    " at once",
    " a moment later",
    " carrying a tray",
    " the way it was planned",
    " to the table",
    " soaked, and sits",
    ", smiling",
  ]
  sim.one_of(verbs) + sim.one_of(tails)
}

// Each step takes one line, and each speech has three words.
fn Step.written(self) -> Text {
  forms: List<Text> = match self {
    :enter(a, b) => [
      "[Enter {a.label()} and {b.label()}.]",
      "[{a.label()} enters with {b.label()}]",
    ]
    :leave(a) => ["[Exit {a.label()}]", "[{a.label()} bows and goes out.]"]
    :errand(a) => [
      "[Enter {a.label()}] [{a.label()} goes out and {coming_back("s")}]",
      "[Enter {a.label()}] [{a.label()} exits, {coming_back("ing")}]",
      "[Enter {a.label()}] [Exit {a.label()}. She {coming_back("s")}.]",
    ]
    :exeunt_and_return => [
      "[Exeunt. They {coming_back("")}.]",
      "[All exit; both {coming_back("")}]",
    ]
    :all_but(a) => ["[Exeunt all but {a.label()}]", "[All except {a.label()} leave]"]
    :exeunt => ["[Exeunt]", "[All exit]"]
    :unclear_exit(a) => ["[Someone exits]", "[Exit {a.label()}'s shadow]", "[Exeunt all but a few]"]
    :speak(a, b) => [
      "{a.label()}: Exit {b.label()}, now.",
      "{a.label()}: Enter {b.label()}: quick!",
    ]
    :call(a, b) => ["{a.label()} [within]: Where is {b.label()}?"]
    :scene => ["SCENE 1"]
  }

  sim.one_of(forms)
}

// Who is needed during one line, and who is known to be off once it's over.
data Snapshot { present: Set<Person>, heard: Person?, known_off: List<Person>, words: Int }

fn perform(steps: [Step]) -> List<Snapshot> {
  var moments = List<Snapshot>(), on = Set<Person>(), seen_in_scene = Set<Person>()
  for step in steps {
    if step is :speak(a, _) | :leave(a) | :all_but(a) and not on.has(a) {
      on.add(a)
      for at in reverse 0..moments.size {
        if moments[at].known_off.has(a) { break }
        moments[at].present.add(a)
      }
    }

    if step is :enter(a, b) { on.extend([a, b]) }
    if step is :errand(a) { on.add(a) }
    seen_in_scene.add_all(on)

    // A return with no name could be that of anyone who has left the scene.
    if step is :errand(_) | :exeunt_and_return { on.add_all(seen_in_scene) }
    if step is :scene {
      on = Set()
      seen_in_scene = Set()
    }

    known_off = Person.all.filter(person => match step {
      :leave(a) => person == a
      :all_but(a) => person != a
      :call(a, _) => person == a and not on.has(a)
      :exeunt_and_return => not on.has(person)
      else => step is :exeunt | :scene
    })

    heard: Person? = if step is :call(a, _) { a } else { none }
    words = if step is :speak(_, _) | :call(_, _) { 3 } else { 0 }
    moments.push(Snapshot { present: on, heard, known_off, words })
    on.retain(person => not known_off.has(person))
  }

  moments
}

fn Snapshot.needs(self, person: Person) -> Bool { @present.has(person) or @heard == person }

fn could_double(moments: [Snapshot], a: Person, b: Person, gap: Int) -> Bool {
  for i, first in moments {
    for j, second in moments {
      if not first.needs(a) or not second.needs(b) { continue }
      if i == j or moments[min(i, j) + 1..max(i, j)].sum(each => each.words) < gap { return false }
    }
  }

  true
}

test "the reports agree with a model" (middle: List<Step>, gap: Gap) {
  // Everyone calls out first, which puts the roles in a known order, and a pause follows.
  var steps = Person.all.map(person => Step.call(person, person))
  steps.extend([Step.call(:di, :di); 3])
  steps.extend(middle)
  moments = perform(steps)
  parsed = Play(steps.map(step => step.written()).join("\n"))

  rows = lines(parsed).lines()[1..].filter(row => not row.contains("SCENE")).map(row => "{row}")
  expect rows.size == moments.count(moment => moment.words > 0)
  for row in rows {
    line = row.words().first()?.to_int() else panic("a row starts with its line")
    on_stage = row.cut_last_text("  ").1 else panic("a row has columns")
    expect Set.of(Person.all.filter(person => on_stage.contains(person.label())))
      == moments[line - 1].present
  }

  listed = pairs(parsed, gap, false).words().list().join(" ")
  company = cast(parsed, gap, 0)
  for at, a in Person.all {
    expect company.count(a.label()) == 1
    for b in Person.all[at + 1..] {
      allowed = could_double(moments, a, b, gap)
      expect listed.contains("{a.label()} {b.label()} yes") == allowed
      expect allowed
        or not company.lines().any(row => row.contains(a.label()) and row.contains(b.label()))
    }
  }
}

const vocabulary: Str = """
  Enter enters exit exits Exeunt leaves runs in out all but except Manet remains and as with then
  returns returning comes back on from offstage off stage calls appears followed by he carrying later
  who the a two of Ann Bob's Lords Lord Stranger slowly within , . ? = ( ) ][ Scene 1
  """

test "no jumble of words in a direction crashes the program" (picks: List<u8>) {
  choices = vocabulary.words().list()
  direction = picks.map(pick => choices[Int(pick) % choices.size]).join(" ")
  parsed = Play("ANN: a\nBOB: b\n1 LORD: c\n2 LORD: d\n[{direction}]") catch _ {
    expect direction.has('=')
    return
  }

  // A definition may have made ANN a second name for some other role.
  expect parsed.roles.has("ANN") or direction.has('=')
  company = cast(parsed, 0, 10)
  expect parsed.roles.all(role => company.contains(role))
}
