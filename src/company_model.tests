// A slow, plain model of casting a real company, which knows roles by their names. It also writes
// company files at random.
import sim
import ./model { Stage }
import ./rehearsal { Group, Name, Person }

pub data Player {
  name: Text,
  plays: List<Text> = [],
  only: List<Text>? = none,
  refuses: List<Text> = [],
  at_most: Int? = none,
}

// Returns a list of up to `most` names, and the roles that they stand for.
pub fn draw_list(most: Int) -> (Text, List<Text>) {
  choices = Person.all.map(person => Name.one(person)) + [:several(sim.one_of(Group.all))]
  names = List.filled_by(1 + Sim.below(most), _ => sim.one_of(choices))
  (names.map(name => name.label()).join(", "), names.flat_map(name => name.roles()))
}

// Adds a condition with up to `most` names, and returns the roles that they stand for.
fn add_list(edit written: List<Text>, keyword: Str, most: Int) -> List<Text> {
  (list, roles) = draw_list(most)
  text = "{keyword} {list}"
  written.insert(Sim.below(written.size + 1), sim.one_of([text, text.lower_ascii()]))
  roles
}

// Returns a company file, and the actors in it.
pub fn draw_company() -> (Text, List<Player>) {
  var file = "", players = List<Player>()
  for name in ["Priya", "Tom", "Sam Lee", "Kim", "Al", "Jo"][..1 + Sim.below(6)] {
    var player = Player { name }, written = List<Text>()
    if Sim.below(3) == 0 {
      limit = 1 + Sim.below(3)
      player.at_most = limit
      written.push("at most {limit}")
    }

    if Sim.below(4) == 0 { player.plays = add_list(edit written, "plays", 2) }
    if Sim.below(3) == 0 { player.only = add_list(edit written, "only", 4) }
    if Sim.below(3) == 0 { player.refuses = add_list(edit written, "never", 2) }
    file.add(if written.is_empty() { "{name}\n" } else { "{name}: {written.join("; ")}\n" })
    players.push(player)
  }

  (file, players)
}

// `leeway` has each pair of roles. An actor is a list of roles, and new ones follow the players.
pub data Audition {
  cast: List<Text>,
  players: List<Player>,
  leeway: Map<(Text, Text), Int>,
  gap: Int,
}

pub fn Audition.new(stage: Stage, players: [Player], gap: Int) -> Audition {
  var leeway = Map<(Text, Text), Int>()
  for one in stage.cast {
    for other in stage.cast { leeway[(one, other)] = stage.leeway(one, other) }
  }

  Audition { cast: stage.cast, players, leeway, gap }
}

pub fn Audition.is_fixed(self, role: Text) -> Bool {
  @players.any(player => player.plays.has(role))
}

// Whether an actor who has these roles may add another. A change needs `least` words as well as the
// gap, unless it's between two fixed roles.
pub fn Audition.may_add(self, actor: Int, roles: [Text], role: Text, least: Int = 0) -> Bool {
  for at, player in @players {
    if player.plays.has(role) and at != actor { return false }
  }

  if @players.get(actor) is some(player) {
    if player.refuses.has(role) or player.at_most == roles.size { return false }
    if player.only is some(listed) and not (listed + player.plays).has(role) { return false }
  }

  roles.all(other => {
    words = @leeway.get((role, other)) else panic("both are roles")
    words >= @gap and (words >= least or (@is_fixed(role) and @is_fixed(other)))
  })
}

fn Audition.can_finish(self, edit actors: List<List<Text>>, left: [Text], least: Int) -> Bool {
  role = left.first() else return true
  for actor in 0..actors.size {
    if not @may_add(actor, actors[actor], role, least) { continue }
    actors[actor].push(role)
    if @can_finish(edit actors, left[1..], least) { return true }
    _ = actors[actor].pop()
    if actor >= @players.size and actors[actor].is_empty() { break }
  }

  false
}

// Whether there's any casting at all with this many new actors.
pub fn Audition.can_cast(self, new_actors: Int, least: Int = 0) -> Bool {
  var actors = List.filled(@players.size + new_actors, List<Text>())
  @can_finish(edit actors, @cast.sorted_by(role => not @is_fixed(role)), least)
}
