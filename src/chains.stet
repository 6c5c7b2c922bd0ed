// Sorts tests into bundles. A bundle is all the tests that chains join to each other, and a test
// that isn't in any chain is a bundle by itself. It runs on one shard, with no other test inside
// it.
part proofs/chains

import graph
import ./input { Chain, Name }
import ./turns

// A test's bundle, and its turn: of two tests in a bundle, the one with the lower turn runs first.
pub data Place { bundle: Size, turn: Size }

pub type Problem = unknown_test(Name) | circle(List<Name>)

pub fn Problem.message(self) -> Text {
  match self {
    :unknown_test(name) => "a chain has the test \"{name}\", which isn't listed"
    :circle(names) =>
      "the chains go in a circle: {names.map(name => "\"{name}\"").join(" before ")}"
  }
}

pub fn Place.is_before(self, other: Place) -> Bool {
  @bundle == other.bundle and @turn < other.turn
}

// Returns the place of each of `names`. Bundles are numbered from 0, with no gaps. Chains that
// share a test end up in one bundle.
pub fn place_tests(names: [Name], chains: [Chain]) -> List<Place> {
  proved require names.all_distinct(name => name)
  claim if succeeds { result.size == names.size and are_listed(chains, names) }
  claim if succeeds { keeps_links(result, names, chains) }
  claim if succeeds { result.all_distinct(place => place.turn) }
  claim if succeeds {
    every a in 0..names.size {
      every b in 0..names.size {
        if is_only_link(names[a], names[b], chains) { result[b].turn == result[a].turn + 1 }
      }
    }
  }

  // Tests are only bundled if chains join them.
  claim if succeeds {
    every a in 0..names.size {
      every b in 0..names.size {
        if result[a].bundle == result[b].bundle { are_joined(names[a], names[b], chains) }
      }
    }
  }

  claim if fails Problem(problem) { is_true(problem, names, chains) }

  waits_for = waiting_lists(names, chains)
  turn_of = turns.assign(waits_for) catch turns.Circle { tests } {
    fail Problem.circle(tests.reversed().map(test => names[test]))
  }

  prove every a in 0..names.size {
    every b in 0..names.size {
      if is_only_link(names[a], names[b], chains) { turns.is_only_wait(a, b, waits_for) }
    }
  }

  bundle_of = number_bundles(waits_for)
  prove every side: List<Name> {
    if splits_no_chain(side, chains) {
      splits_no_bundle(names.map(name => side.has(name)), bundle_of)
    }
  }

  List.filled_by(names.size, test => Place { bundle: bundle_of[test], turn: turn_of[test] })
}

// For each test, the tests that come just before it in a chain.
fn waiting_lists(names: [Name], chains: [Chain]) -> List<List<Size>> {
  proved require names.all_distinct(name => name)
  claim succeeds == are_listed(chains, names)
  claim if fails Problem(problem) { is_true(problem, names, chains) }
  claim if succeeds { result.size == names.size and turns.is_in_range(result) }
  claim if succeeds {
    every a in 0..names.size {
      every b in 0..names.size { result[b].has(a) == is_link(names[a], names[b], chains) }
    }
  }

  var numbers = Map<Name, Size>()
  for number, name in names {
    invariant every known, at in numbers { at < names.size and names[at] == known }
    invariant every at in 0..number { numbers.has(names[at]) }

    numbers[name] = number
  }

  var waits_for = List.filled(names.size, List<Size>())
  for done, chain in chains {
    invariant waits_for.size == names.size and turns.is_in_range(waits_for)
    invariant are_listed(chains[..done], names)
    invariant every a in 0..names.size {
      every b in 0..names.size {
        waits_for[b].has(a) == is_link(names[a], names[b], chains[..done])
      }
    }

    tests = chain.map(name => numbers.get(name) else fail Problem.unknown_test(name))
    prove every at, test in tests { test < names.size and names[test] == chain[at] }
    for at in 1..tests.size {
      invariant waits_for.size == names.size and turns.is_in_range(waits_for)
      invariant every a in 0..names.size {
        every b in 0..names.size {
          waits_for[b].has(a)
            == (is_link(names[a], names[b], chains[..done])
              or any k in 1..at { chain[k - 1] == names[a] and chain[k] == names[b] })
        }
      }

      waits_for[tests[at]].push(tests[at - 1])
    }
  }

  waits_for
}

// Returns each test's bundle. Bundles are numbered in the order of their first tests.
fn number_bundles(waits_for: [List<Size>]) -> List<Size> {
  proved require turns.is_in_range(waits_for)
  claim result.size == waits_for.size
  claim every test, earlier_tests in waits_for {
    every earlier in earlier_tests { result[earlier] == result[test] }
  }

  claim every side: List<Bool> {
    if splits_no_wait(side, waits_for) { splits_no_bundle(side, result) }
  }

  var joined = graph.UnionFind.new()
  for test, earlier_tests in waits_for {
    for at, earlier in earlier_tests {
      invariant joins_only_waits(joined, waits_for)
      invariant every done in 0..test {
        every each in waits_for[done] {
          joined.smallest_in_set(each) == joined.smallest_in_set(done)
        }
      }

      invariant every each in earlier_tests[..at] {
        joined.smallest_in_set(each) == joined.smallest_in_set(test)
      }

      _ = joined.union(test, earlier)
    }
  }

  renumbered(joined.labels(waits_for.size))
}

// Numbers the labels from 0, in the order that they first appear.
fn renumbered(labels: [Size]) -> List<Size> {
  claim result.size == labels.size
  claim every a in 0..labels.size {
    every b in 0..labels.size { (result[a] == result[b]) == (labels[a] == labels[b]) }
  }

  var numbers = Map<Size, Size>()
  for at, label in labels {
    invariant every each in labels[..at] { numbers.has(each) }
    invariant every _, number in numbers { number < numbers.size }
    invariant every a, x in numbers {
      every b, y in numbers {
        if x == y { a == b }
      }
    }

    if not numbers.has(label) { numbers[label] = numbers.size }
  }

  labels.map(label => numbers[label])
}

// True if some chain has `second` straight after `first`.
pub spec fn is_link(first: Name, second: Name, chains: [Chain]) -> Bool {
  any chain in chains {
    any at in 1..chain.size { chain[at - 1] == first and chain[at] == second }
  }
}

// They're neighbors in a chain, and no chain gives `first` a different next test or `second` a
// different previous one.
pub spec fn is_only_link(first: Name, second: Name, chains: [Chain]) -> Bool {
  is_link(first, second, chains) and every chain in chains {
    every at in 1..chain.size { (chain[at - 1] == first) == (chain[at] == second) }
  }
}

pub spec fn are_listed(chains: [Chain], names: [Name]) -> Bool {
  every chain in chains {
    every name in chain { names.has(name) }
  }
}

// Each of these has to run before the next, and the last is the first again.
pub spec fn is_circle(tests: [Name], chains: [Chain]) -> Bool {
  tests.size >= 2
    and tests[0] == tests[tests.size - 1]
    and every at in 1..tests.size { is_link(tests[at - 1], tests[at], chains) }
}

pub spec fn is_true(problem: Problem, names: [Name], chains: [Chain]) -> Bool {
  match problem {
    :unknown_test(name) => not names.has(name) and any chain in chains { chain.has(name) }
    :circle(tests) => is_circle(tests, chains)
  }
}

pub spec fn keeps_links(places: [Place], names: [Name], chains: [Chain]) -> Bool {
  places.size == names.size and every a in 0..names.size {
    every b in 0..names.size {
      if is_link(names[a], names[b], chains) { places[a].is_before(places[b]) }
    }
  }
}

// Chains join the two tests, directly or through others: any way to part them breaks a chain.
pub spec fn are_joined(a: Name, b: Name, chains: [Chain]) -> Bool {
  every side: List<Name> {
    if splits_no_chain(side, chains) { side.has(a) == side.has(b) }
  }
}

// Each chain has all of its tests in `side`, or none.
pub spec fn splits_no_chain(side: [Name], chains: [Chain]) -> Bool {
  every chain in chains {
    every at in 1..chain.size { side.has(chain[at - 1]) == side.has(chain[at]) }
  }
}
