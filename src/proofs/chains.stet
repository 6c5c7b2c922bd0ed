// Lemmas about chains, and the terms that only their proofs use.
part of chains

// Turns rise along each link, so they can't come back to where they began.
pub proof fn places_rule_out_a_circle(
  tests: [Name],
  names: [Name],
  chains: [Chain],
  places: [Place],
) {
  require are_listed(chains, names), keeps_links(places, names, chains)
  claim not is_circle(tests, chains)

  if is_circle(tests, chains) {
    spec turns_taken =
      tests.map(name => if names.find(name) is some(at) { Int(places[at].turn) } else { 0 })
    prove every at in 1..tests.size { turns_taken[at - 1] < turns_taken[at] }
    prove every at in 1..tests.size { turns_taken[0] < turns_taken[at] }
  }
}

spec fn splits_no_wait(side: [Bool], waits_for: [List<Size>]) -> Bool {
  side.size == waits_for.size and every test, earlier_tests in waits_for {
    every earlier in earlier_tests { side.get(earlier) == side[test] }
  }
}

spec fn splits_no_bundle(side: [Bool], bundle_of: [Size]) -> Bool {
  every a in 0..bundle_of.size {
    every b in 0..bundle_of.size {
      if bundle_of[a] == bundle_of[b] { side.get(a) == side.get(b) }
    }
  }
}

spec fn joins_only_waits(joined: graph.UnionFind, waits_for: [List<Size>]) -> Bool {
  every side: List<Bool> {
    if splits_no_wait(side, waits_for) {
      every test in 0..waits_for.size { side.get(joined.smallest_in_set(test)) == side[test] }
    }
  }
}
