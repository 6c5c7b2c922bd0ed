// Each bundle's tests in the order that they run, for the tests a to e.
fn bundles(chains: [Chain]) -> List<Text> {
  names: List<Name> = ["a", "b", "c", "d", "e"]
  placed = place_tests(names, chains)
  places = Map.of_pairs(List.filled_by(names.size, at => (names[at], placed[at])))
  names
    .sorted_by(name => (places[name].bundle, places[name].turn))
    .chunks_by(name => places[name].bundle)
    .map(bundle => bundle.join(""))
}

test "a test that isn't chained to another is a bundle by itself" {
  expect bundles([]) == ["a", "b", "c", "d", "e"]
  expect bundles([[], ["c"]]) == ["a", "b", "c", "d", "e"]
}

test "a chain is one bundle, in the chain's order" {
  expect bundles([["d", "a", "c"]]) == ["dac", "b", "e"]
  expect bundles([["d", "a"], ["d", "a"]]) == ["da", "b", "c", "e"]
}

test "chains that share a test are joined" {
  expect bundles([["c", "a"], ["e", "c"]]) == ["eca", "b", "d"]
  expect bundles([["e", "b", "a"], ["e", "c", "a"]]) == ["ebca", "d"]
}

test "chains that contradict each other are refused" {
  expect bundles([["a", "b", "c"], ["c", "a"]]) fails Problem.circle(["a", "b", "c", "a"])
  expect bundles([["b", "b"]]) fails Problem.circle(["b", "b"])
}

test "a chain of a test that isn't listed is refused" {
  expect bundles([["a", "z"]]) fails Problem.unknown_test("z")
  expect bundles([["z"]]) fails Problem.unknown_test("z")
}

type Position = Int where 0 <= it < 5

test "chains that agree with some order of the tests are never refused" (
  links: List<(Position, Position)>,
) {
  order: List<Name> = ["d", "b", "e", "a", "c"]
  chains: List<Chain> = links.filter(((a, b)) => a < b).map(((a, b)) => [order[a], order[b]])
  expect bundles(chains).join("").size == 5
}

test "tests share a bundle only if chains join them" (links: List<(Position, Position)>) {
  order: List<Name> = ["d", "b", "e", "a", "c"]
  forward = links.first_items(4).filter(((a, b)) => a < b)
  var bundle_of: List<Int> = [0, 1, 2, 3, 4]
  for (a, b) in forward {
    bundle_of = bundle_of.map(each => if each == bundle_of[a] { bundle_of[b] } else { each })
  }

  chains: List<Chain> = forward.map(((a, b)) => [order[a], order[b]])
  places = place_tests(order, chains)
  for a in 0..5 {
    for b in 0..5 {
      expect (places[a].bundle == places[b].bundle) == (bundle_of[a] == bundle_of[b])
    }
  }

  numbers = Set.of(places.map(place => place.bundle)).keys()
  expect numbers == List.filled_by(numbers.size, at => Size(at))
}
