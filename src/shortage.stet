// Shows by counting that a company is too small, where the search would have to try every way to
// seat it. The roles in a clique all clash, so each actor can have only one of them.
import graph
import ./script { Role }
import ./search { Scope }

const source = 0
const sink = 1

type Pipes { node_count: Size = 2, edges: List<(Int, Int)> = [], capacities: List<u32> = [] }

fn Pipes.connect(edit self, from: Size, to: Size, capacity: Size) {
  @edges.push((from, to))
  @capacities.push(u32(capacity))
}

// Adds a node that passes on at most `capacity` roles.
fn Pipes.add_inlet(edit self, to: Size, capacity: Size) -> Size {
  node = @node_count
  @node_count += 1
  @connect(node, to, capacity)
  node
}

// Whether all of these cliques' roles could be cast, if only those in the same clique clashed. It's
// a flow from each role, through an actor's one place in its clique, to that actor's room.
fn can_seat(cliques: [List<Role>], scopes: [Scope], new_actors: Size) -> Bool {
  var pipes = Pipes {}
  actors = scopes.map(scope => pipes.add_inlet(sink, scope.room))
  for clique in cliques {
    places = actors.map(actor => pipes.add_inlet(actor, 1))
    newcomers = pipes.add_inlet(sink, new_actors)
    for role in clique {
      node = pipes.add_inlet(newcomers, 1)
      pipes.connect(source, node, 1)
      for actor, scope in scopes {
        if scope.suits[role] { pipes.connect(node, places[actor], 1) }
      }
    }
  }

  network = graph.Network.from_edges(pipes.node_count, pipes.edges) else panic("all nodes exist")
  network.max_flow(source, sink, pipes.capacities).total == cliques.sum(clique => clique.size)
}

// Keeps each role in just one clique, favoring the largest.
fn without_overlaps(take cliques: List<List<Role>>) -> List<List<Role>> {
  var apart = List<List<Role>>()
  while cliques.max_by(clique => clique.size) is some(largest) and not largest.is_empty() {
    taken = Set.of(largest)
    apart.push(largest)
    for edit clique in cliques { clique.retain(role => not taken.has(role)) }
  }

  apart
}

// If this is true, the actors with these scopes and that many new ones can't play all of the roles.
// If it's false, they still may not be able to.
pub fn is_certain(leeway: [List<Int>], gap: Int, scopes: [Scope], new_actors: Size) -> Bool {
  clashes = search.clashes_at(leeway, gap)
  cliques = Set.of(script.all_roles(leeway.size).map(role => {
    (search.clique_among(leeway, gap, clashes, clashes[role]) + [role]).sorted()
  })).keys()

  not can_seat(without_overlaps(cliques), scopes, new_actors)
    or cliques.any(clique => not can_seat([clique], scopes, new_actors))
}
