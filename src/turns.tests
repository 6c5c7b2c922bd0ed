import graph

type Node = Size where it < 6

// Of several circles, the two may name different ones.
test "there's a circle just if graph's toposort finds one, and otherwise each test has a turn" (
  waits: List<(Node, Node)>,
) {
  var waits_for = List.filled(6, List<Size>())
  for (test, earlier) in waits { waits_for[test].push(earlier) }

  edges = waits_for.map(tests => tests.map(test => Int(test)))
  _ = graph.Graph.of_lists(edges).reverse_toposort() catch _ {
    expect assign(waits_for) fails Circle { .. }
    return
  }

  turn_of = assign(waits_for)
  expect turn_of.sorted() == [0, 1, 2, 3, 4, 5]
  for (test, earlier) in waits { expect turn_of[earlier] < turn_of[test] }
}
