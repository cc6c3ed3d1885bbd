// A slow, plain model of the stage, written from README.md and NOTES.md. It shares no code with the
// program, and knows people by their names.

// Who is on stage at one moment, and who is known to be off once it's over.
pub data Snapshot {
  line: Int,
  present: Set<Text>,
  certain: Set<Text>,
  known_off: List<Text>,
  speakers: List<Text> = [],
  is_offstage: Bool = false,
  heading: Text? = none,
  words: Int = 0,
}

pub fn Snapshot.needs(self, person: Str) -> Bool {
  @present.has(person) or (@is_offstage and @speakers.has(person))
}

// A warning about nobody in particular has no `person`.
pub data Complaint { line: Int, person: Text?, message: Text }

pub data Stage {
  cast: List<Text>,
  line: Int = 0,
  on: Set<Text> = Set(),
  certain: Set<Text> = Set(),
  nearby: Set<Text> = Set(),
  moments: List<Snapshot> = [],
  complaints: List<Complaint> = [],
}

fn Stage.snapshot(self, known_off: [Text] = []) -> Snapshot {
  Snapshot { line: @line, present: @on, certain: @certain, known_off }
}

fn Stage.complain(edit self, people: [Text], message: Str) {
  for person in people { @complaints.push(Complaint { line: @line, person, message }) }
}

fn Stage.those_off(self, people: [Text]) -> List<Text> {
  people.filter(person => not @on.has(person))
}

fn Stage.put_on(edit self, people: [Text], is_certain: Bool) {
  @on.extend(people)
  @nearby.extend(people)
  if is_certain { @certain.extend(people) }
}

pub fn Stage.enter(edit self, people: [Text]) {
  @complain(people.filter(person => @certain.has(person)), "enters without having left")
  @put_on(people, true)
  @moments.push(@snapshot())
}

pub fn Stage.may_enter(edit self, people: [Text]) {
  @complain(@those_off(people), "unclear entrance, counted as present")
  @put_on(people, false)
  @moments.push(@snapshot())
}

// A return with no name could be that of anyone who has left or been heard in the scene.
pub fn Stage.someone_returns(edit self) {
  @complaints.push(Complaint { line: @line, person: none, message: "can't tell who enters" })
  @may_enter(@nearby.keys())
}

// Any of them who hasn't entered has been there since they were last known to be off.
pub fn Stage.discover(edit self, people: [Text], message: Str = "on stage without entering") {
  for person in @those_off(people) {
    @complain([person], message)
    for at in reverse 0..@moments.size {
      if @moments[at].known_off.has(person) { break }
      @moments[at].present.add(person)
    }
  }

  @put_on(people, true)
}

// A group that leaves or stays behind may be just those of its members who are there.
pub fn Stage.discover_unless_any_is_on(edit self, people: [Text]) {
  if people.size == 1 or not people.any(person => @on.has(person)) { @discover(people) }
}

pub fn Stage.act(edit self, people: [Text]) {
  @discover(people)
  @moments.push(@snapshot())
}

pub fn Stage.mention(edit self, people: [Text]) {
  @complain(@those_off(people), "named in a direction, but not counted as present")
}

pub fn Stage.leave(edit self, people: [Text]) {
  @moments.push(@snapshot(people))
  @on.retain(person => not people.has(person))
  @certain.retain(person => not people.has(person))
}

pub fn Stage.all_leave_but(edit self, people: [Text]) {
  @leave(@cast.filter(person => not people.has(person)))
}

pub fn Stage.may_leave(edit self, people: [Text]) {
  @complain(people.filter(person => @on.has(person)), "unclear exit, counted as still present")
  @certain.retain(person => not people.has(person))
  @moments.push(@snapshot())
}

pub fn Stage.speak(edit self, speakers: [Text], words: Int) {
  @discover(speakers, "speaks without entering")
  @moments.push(Snapshot { ..@snapshot(), speakers, words })
}

pub fn Stage.call(edit self, speakers: [Text], words: Int) {
  @nearby.extend(speakers)
  @moments.push(Snapshot { ..@snapshot(@those_off(speakers)), speakers, words, is_offstage: true })
}

pub fn Stage.new_scene(edit self, heading: Str) {
  @complain(@on.keys(), "no exit, counted as present until this heading")
  @on = Set()
  @certain = Set()
  @nearby = Set()
  @moments.push(Snapshot { ..@snapshot(@cast), heading })
}

// The lines at which ALL speaks with nobody there. That's only known once the play is over, since
// someone may turn out to have been there all along.
pub fn Stage.speeches_by_nobody(self) -> List<Int> {
  @moments
    .filter(moment => moment.words > 0 and not moment.is_offstage and moment.present.is_empty())
    .map(moment => moment.line)
}

// The same evening without these people, or any speech that only they would make.
pub fn Stage.without(self, cut: [Text]) -> Stage {
  moments = @moments.map(moment => {
    is_chorus = moment.speakers.is_empty() and not moment.is_offstage
    voices = if is_chorus { moment.present.keys() } else { moment.speakers }
    is_gone = not voices.is_empty() and voices.all(person => cut.has(person))
    Snapshot { ..moment, words: if is_gone { 0 } else { moment.words } }
  })

  Stage { ..self, cast: @cast.filter(person => not cut.has(person)), moments }
}

// The words that are spoken between two moments.
pub fn Stage.words_between(self, earlier: Int, later: Int) -> Int {
  @moments[earlier + 1..later].sum(moment => moment.words)
}

// The runs of moments at which someone is needed, each as its first and its last.
pub fn Stage.appearances(self, person: Str) -> List<(Int, Int)> {
  var runs = List<(Int, Int)>(), first = 0
  for run in @moments.chunks_by(moment => moment.needs(person)) {
    if run[0].needs(person) { runs.push((first, first + run.size - 1)) }
    first += run.size
  }

  runs
}

// The longest gap at which one actor could play both, or -1 if they meet.
pub fn Stage.leeway(self, one: Str, other: Str) -> Int {
  if @moments.any(moment => moment.needs(one) and moment.needs(other)) { return -1 }
  @changes([["{one}", "{other}"]]).first()?.words else Int.max_value()
}

// Every way to share out the first `count` roles among at most `size` actors that leaves each the
// gap. An actor is a list of positions in the cast.
fn companies(leeway: [List<Int>], count: Int, size: Int, gap: Int) -> List<List<List<Int>>> {
  if count == 0 { return [[]] }
  last = count - 1
  var found = List<List<List<Int>>>()
  for company in companies(leeway, last, size, gap) {
    if company.size < size { found.push(company + [[last]]) }
    for at, roles in company {
      if roles.any(role => leeway[role][last] < gap) { continue }
      found.push(company)
      found[found.size - 1][at].push(last)
    }
  }

  found
}

fn tightest_change(leeway: [List<Int>], company: [List<Int>]) -> Int {
  var least = Int.max_value()
  for roles in company {
    for at, role in roles {
      for other in roles[..at] { least = min(least, leeway[role][other]) }
    }
  }

  least
}

// All of the smallest companies whose tightest change is longest.
pub fn Stage.best_companies(self, gap: Int) -> List<List<List<Text>>> {
  leeway = @cast.map(one => @cast.map(other => @leeway(one, other)))
  var size = 1
  while companies(leeway, @cast.size, size, gap).is_empty() { size += 1 }
  smallest = companies(leeway, @cast.size, size, gap)
  longest = smallest.map(company => tightest_change(leeway, company)).max()
  smallest
    .filter(company => tightest_change(leeway, company) == longest)
    .map(company => company.map(roles => roles.map(role => @cast[role])))
}

// `off` and `on` are moments, and actors are counted from 1.
pub data Change { words: Int, off: Int, actor: Int, on: Int, from: Text, to: Text }

// Watches each actor through the evening, and lists their changes, the tightest first.
pub fn Stage.changes(self, company: [List<Text>]) -> List<Change> {
  var found = List<Change>()
  for at, roles in company {
    var latest: (Int, Text)? = none
    for on, moment in @moments {
      to = roles.first_where(role => moment.needs(role)) else continue
      if latest is some((off, from)) and from != to {
        found.push(Change { words: @words_between(off, on), off, actor: at + 1, on, from, to })
      }

      latest = (on, to)
    }
  }

  found.sorted_by(change => (change.words, change.off))
}
