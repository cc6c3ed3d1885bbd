// Writes scripts at random, and performs each on the model as it goes.
import sim
import ./model { Stage }
import ./play { Play }

// A role is silent in any script that happens to give it no speech.
pub table Person | wording: Str      | role: Str {
  ann            | "Ann"             | "ANN"
  lady_ann       | "Lady Ann"        | "ANN"
  bob            | "Bob"             | "BOB"
  cy             | "Cy"              | "CY"
  captain        | "the Captain"     | "CY"
  first_guard    | "First Guard"     | "FIRST GUARD"
  second_guard   | "Second Guard"    | "SECOND GUARD"
  third_guard    | "the Third Guard" | "THIRD GUARD"
  fourth_guard   | "Fourth Guard"    | "CY"
  servant        | "a Servant"       | "SERVANT"
  page           | "the Page"        | "PAGE"
}

pub table Group | wording: Str    | roles: Str {
  lovers        | "the Lovers"    | "ANN, BOB"
  household     | "the Household" | "ANN, BOB, PAGE"
  guards        | "the Guards"    | "FIRST GUARD, SECOND GUARD, THIRD GUARD, CY"
  watch         | "the Watch"     | "FIRST GUARD, SECOND GUARD, THIRD GUARD, CY, BOB"
}

const definitions = """
  [Lady Ann = ANN]
  [The Captain = Cy]
  [LOVERS = Lady Ann, Bob]
  [HOUSEHOLD = Lovers and Page]
  [WATCH = the Guards, Bob]
  [Fourth Guard = Cy]
  [SENTRY = Third Guard]
  """

pub type Name = one(Person) | several(Group)

pub type Step =
  | enter(Name, Name)
  | enter_behind_props(Name, Name)  // The props leave the second entrance unclear.
  | leave(Name)
  | errand(Person)  // They come on, go out and come back.
  | all_but(Name)
  | exeunt
  | exeunt_and_return
  | unclear_exit
  | shadow_exit(Person)
  | some_guard_enters
  | some_guard_exits
  | sit(Name)
  | speak(speaker: Name, about: Name)
  | speak_and_exit(Name)
  | speak_before_an_exit(Name)  // The exit may be someone else's.
  | call(speaker: Name, about: Name)
  | pause
  | pause_offstage
  | scene
  | scene_with(Name)  // The heading shows them on stage.
  | scene_entered_by(Name)

fn Name.wording(self) -> Text {
  match self {
    :one(person) => person.wording
    :several(group) => group.wording
  }
}

pub fn Name.label(self) -> Text {
  @wording().trim_prefix("the ").trim_prefix("a ").upper_ascii()
}

// How a direction names them.
fn Name.written(self) -> Text { sim.one_of([@wording(), @label()]) }

pub fn Name.roles(self) -> List<Text> {
  match self {
    :one(person) => [person.role]
    :several(group) => group.roles.split_text(", ").map(role => "{role}")
  }
}

// A return, such as "comes back at once". `ending` is "s", "" or "ing".
fn coming_back(ending: Str) -> Text {
  come = if ending == "ing" { "coming" } else { "come{ending}" }
  verbs: List<Text> = [
    "return{ending}",
    "reappear{ending}",
    "re-enter{ending}",
    "{come} back",
    "{come} straight back",
    "{come} in",
    "{come} on",
  ]
  tails: List<Text> = [
    "",
    " at once",
    " a moment later",
    " carrying a tray",
    " the way it was planned",
    " to the table",
    " soaked, and sits",
    ", smiling",
  ]
  sim.one_of(verbs) + sim.one_of(tails)
}

// Each step takes one line. A speech has three words, and a pause has nine.
fn Step.written(self) -> Text {
  forms: List<Text> = match self {
    :enter(a, b) => [
      "[Enter {a.written()} and {b.written()}.]",
      "[{a.written()} enters with {b.written()}]",
      "[Enter {a.written()}, followed by {b.written()} with a tray and a lamp]",
    ]
    :enter_behind_props(a, b) => [
      "[Enter {a.written()}, with a tray and a lamp, followed by {b.written()}]",
    ]
    :leave(:one(a)) => [
      "[Exit {Name.one(a).written()}]",
      "[{Name.one(a).written()} bows and goes out.]",
    ]
    :leave(a) => ["[Exeunt {a.written()}]", "[{a.written()} go out.]"]
    :errand(person) => {
      a = Name.one(person).written()
      [
        "[Enter {a}] [{a} goes out and {coming_back("s")}]",
        "[Enter {a}] [{a} exits, {coming_back("ing")}]",
        "[Enter {a}] [Exit {a}. She {coming_back("s")}.]",
      ]
    }
    :exeunt_and_return => [
      "[Exeunt. They {coming_back("")}.]",
      "[All exit; both {coming_back("")}]",
    ]
    :all_but(a) => ["[Exeunt all but {a.written()}]", "[All except {a.written()} leave]"]
    :exeunt => ["[Exeunt]", "[All exit]"]
    :unclear_exit => ["[Someone exits]", "[Exeunt all but a few]"]
    :shadow_exit(a) => ["[Exit {Name.one(a).label()}'s shadow]"]
    :some_guard_enters => ["[Enter a Guard]", "[A guard enters]"]
    :some_guard_exits => ["[Exit a Guard]", "[One of the Guards exits]"]
    :sit(a) => ["[{a.written()} sits]"]
    :speak(a, b) => [
      "{a.label()}: Exit {b.label().replace(" ", "-")}, now.",
      "{a.label()}: Enter {b.label().replace(" ", "-")}: quick!",
    ]
    :speak_and_exit(a) => [
      "{a.label()}: I must go. [Exit]",
      "{a.label()}: I must go. [Bows. Exit.]",
    ]
    :speak_before_an_exit(a) => [
      "{a.label()}: You must go. [The boy bows. Exit.]",
      "{a.label()}: You must go. [The boys bow. Exeunt.]",
    ]
    :call(a, b) => ["{a.label()} [within]: Where is {b.label().replace(" ", "-")}?"]
    :pause => ["ALL: One two three four five six seven eight nine."]
    :pause_offstage => ["ALL (off): One two three four five six seven eight nine."]
    :scene => ["SCENE 1", "SCENE 1. Bob's house", "SCENE 1: The Return", "SCENE 1. Enter a Queen"]
    :scene_with(a) => ["SCENE 1. A wood. {a.written()} asleep."]
    :scene_entered_by(a) => ["SCENE 1. A wood. Enter {a.written()}."]
  }

  sim.one_of(forms)
}

// "Later" makes an exit unclear, unless a period or a plain "re-enters" comes between them.
fn is_hedged(errand: Str) -> Bool {
  errand.contains("later") and not errand.contains(". She") and not errand.contains("re-enters")
}

fn Step.perform(self, edit stage: Stage, written: Str) {
  guards = Name.several(:guards).roles()
  match self {
    :enter(a, b) => stage.enter(a.roles() + b.roles())
    :enter_behind_props(a, b) => {
      stage.enter(a.roles())
      stage.may_enter(b.roles())
    }
    :leave(a) => {
      stage.discover_unless_any_is_on(a.roles())
      stage.leave(a.roles())
    }
    :errand(a) => {
      stage.enter([a.role])
      if is_hedged(written) { stage.may_leave([a.role]) } else { stage.leave([a.role]) }
      stage.someone_returns()
    }
    :exeunt_and_return => {
      stage.all_leave_but([])
      stage.someone_returns()
    }
    :all_but(a) => {
      stage.discover_unless_any_is_on(a.roles())
      stage.all_leave_but(a.roles())
    }
    :exeunt => stage.all_leave_but([])
    :unclear_exit => stage.may_leave(copy stage.cast)
    :shadow_exit(a) => {
      stage.mention([a.role])
      stage.may_leave(copy stage.cast)
    }
    :some_guard_enters => stage.may_enter(guards)
    :some_guard_exits => {
      stage.may_enter(guards)
      stage.may_leave(guards)
    }
    :sit(a) => if a is :one(_) { stage.act(a.roles()) } else { stage.may_enter(a.roles()) }
    :speak(a, _) => stage.speak(a.roles(), 3)
    :speak_and_exit(a) => {
      stage.speak(a.roles(), 3)
      if a is :one(_) { stage.leave(a.roles()) } else { stage.may_leave(copy stage.cast) }
    }
    :speak_before_an_exit(a) => {
      stage.speak(a.roles(), 3)
      stage.may_leave(copy stage.cast)
    }
    :call(a, _) => stage.call(a.roles(), 3)
    :pause => stage.speak([], 9)
    :pause_offstage => stage.call([], 9)
    :scene => stage.new_scene(written)
    :scene_with(a) => {
      stage.new_scene(written)
      Step.sit(a).perform(edit stage, written)
    }
    :scene_entered_by(a) => {
      stage.new_scene(written)
      stage.enter(a.roles())
    }
  }
}

// This makes every role known, however few steps came before. The rest are in definitions.
fn curtain_calls() -> List<Step> {
  var steps: List<Step> = [:scene]
  for person in [Person.ann, :bob, :first_guard, :second_guard] {
    steps.extend([Step.pause_offstage, :call(:one(person), :one(person))])
  }

  steps.extend([Step.pause_offstage, :enter(:one(:servant), :one(:servant))])
  steps
}

// Reads the script that these steps make, and performs them on the model.
pub fn rehearse(first_steps: [Step]) -> (Play, Stage) {
  steps = first_steps + curtain_calls()
  script = steps.map(step => step.written())
  parsed = Play("{definitions}\n{script.join("\n")}")
  expect parsed.roles.sorted() == Set.of(Person.all.map(person => "{person.role}")).keys().sorted()

  var stage = Stage { cast: parsed.roles, line: definitions.lines().size }
  for at, step in steps {
    stage.line += 1
    step.perform(edit stage, script[at])
  }

  (parsed, stage)
}
