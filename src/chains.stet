// Joins chained tests into bundles. A bundle is never split between shards, and a test that isn't
// in any chain is a bundle by itself.
import graph
import ./input { Chain, Name }

// A test's bundle, and its turn: of two tests in a bundle, the one with the lower turn runs first.
pub data Place { bundle: Size, turn: Size }

pub type Problem = unknown_test(Name) | circle(List<Name>)

pub fn Problem.message(self) -> Text {
  match self {
    :unknown_test(name) => "a chain has the test \"{name}\", which isn't listed"
    :circle(names) =>
      "the chains go in a circle: {names.map(name => "\"{name}\"").join(" before ")}"
  }
}

pub fn Place.is_before(self, other: Place) -> Bool {
  @bundle == other.bundle and @turn < other.turn
}

// Returns a place for each of `names`, which have to differ. Bundles are numbered from 0, with no
// gaps. Chains that share a test end up in one bundle.
pub fn place_tests(names: [Name], chains: [Chain]) -> Map<Name, Place> {
  claim if succeeds { keeps_chains(result, chains) }

  waits_for = waiting_graph(names, chains)
  order = waits_for.reverse_toposort() catch graph.Cycle { nodes } {
    fail Problem.circle((nodes + [nodes[0]]).reversed().map(node => names[node]))
  }

  bundles = waits_for.connected_components().labels
  var places = Map<Name, Place>()
  for turn, node in order { places[names[node]] = Place { bundle: bundles[node], turn } }

  if not keeps_chains(places, chains) { panic("the bundles break a chain") }
  places
}

// Has an edge from each chained test to the one before it.
fn waiting_graph(names: [Name], chains: [Chain]) -> graph.Graph {
  var node_of = Map<Name, Int>(), edges = List<(Int, Int)>()
  for node, name in names { node_of[name] = node }

  for chain in chains {
    nodes = chain.map(name => node_of.get(name) else fail Problem.unknown_test(name))
    for at in 1..nodes.size { edges.push((nodes[at], nodes[at - 1])) }
  }

  graph.Graph.from_edges(names.size, edges) else panic("a suite has under 2^30 tests and links")
}

pub fn keeps_chains(places: Map<Name, Place>, chains: [Chain]) -> Bool {
  claim result == every chain in chains {
    every at in 1..chain.size { are_in_order(places, chain[at - 1], chain[at]) }
  }

  for chain in chains {
    for at in 1..chain.size {
      if not are_in_order(places, chain[at - 1], chain[at]) { return false }
    }
  }

  true
}

fn are_in_order(places: Map<Name, Place>, first: Name, second: Name) -> Bool {
  places.get(first) is some(a) and places.get(second) is some(b) and a.is_before(b)
}
