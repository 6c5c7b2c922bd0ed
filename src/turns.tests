import graph

type Node = Size where it < 6

// Of several circles, the two may name different ones.
test "the order is that of graph's toposort, and so is whether there's a circle" (
  waits: List<(Node, Node)>,
) {
  var waits_for = List.filled(6, List<Size>())
  for (test, earlier) in waits { waits_for[test].push(earlier) }

  edges = waits_for.map(tests => tests.map(test => Int(test)))
  order = graph.Graph.of_lists(edges).reverse_toposort() catch _ {
    expect assign(waits_for) fails Circle { .. }
    return
  }

  turn_of = assign(waits_for)
  for turn, test in order { expect turn_of[test] == turn }
}
