// Moves the tests that failed to the front of their shards, each with the rest of its bundle.
part proofs/priority

import ./chains { are_joined, is_link }
import ./history { Failures, failures_of }
import ./input { Chain, Name }
import ./plan { Plan, Shard, is_placed_by, keeps_chains, keeps_neighbors }
import ./suite { Test }

// For each test, the most failures that any one test of its bundle has.
type Priorities = Map<Text, Int>

// Only the claims read `chains`. The tests' places already say which of them are joined.
pub fn failed_first(planned: Plan, chains: [Chain], failures: Failures) -> Plan {
  proved require every shard in planned.shards { is_placed_by(chains, shard.tests) }
  proved require keeps_chains(planned.shards, chains)
  claim only_reorders(result, planned), keeps_chains(result.shards, chains)
  claim every shard in result.shards { keeps_neighbors(shard.tests, chains) }
  claim is_failed_first(result, planned, chains, failures)

  // Unless a test is chained to one that failed more or less often, the failures alone decide.
  claim if chained_tests_tie(failures, chains) {
    every at, shard in planned.shards {
      is_by_failures(result.shards[at].tests, shard.tests, failures)
    }
  }

  claim if has_no_failures(failures) { result == planned }

  shards = planned.shards.map(shard => Shard { ..shard, tests: by_priority(shard.tests, failures) })
  ordered = Plan { ..planned, shards }
  proof priorities_keep_chains(ordered, planned, chains, failures)
  proof no_failures_move_nothing(ordered, planned, chains, failures)
  ordered
}

// A bundle's tests have one priority, and the sort is stable, so they move together.
fn by_priority(tests: [Test], failures: Failures) -> List<Test> {
  claim is_permutation(result, tests)
  claim every chains: List<Chain> {
    if is_placed_by(chains, tests) { is_by_priority(result, tests, chains, failures) }
  }

  priorities = priorities_for(tests, failures)
  ordered = tests.sorted_by(test => -priorities[test.name])
  prove every chains: List<Chain> {
    if is_placed_by(chains, tests) { is_by_priority(ordered, tests, chains, failures) }
  } by {
    prove are_priorities(priorities, tests, chains, failures)
    prove is_ranked(ordered, tests, name => priority_of(name, priorities))
  }

  ordered
}

fn priorities_for(tests: [Test], failures: Failures) -> Priorities {
  claim every test in tests { result.has(test.name) }
  claim if tests.all_distinct(test => test.name) {
    every test in tests {
      is_most(result[test.name], test.place.bundle, tests, failures)
    }
  }

  var most = Map<Size, Int>()
  for done, test in tests {
    invariant every each in tests[..done] { most.has(each.place.bundle) }
    invariant every bundle, count in most { is_most(count, bundle, tests[..done], failures) }

    own = failures.get(test.name) else 0
    most[test.place.bundle] = max(own, most.get(test.place.bundle) else own)
  }

  Map.of(tests, test => (Text(test.name), most[test.place.bundle]))
}

// The plans differ in nothing but the order of each shard's tests.
pub spec fn only_reorders(ordered: Plan, usual: Plan) -> Bool {
  ordered.predicted_ms == usual.predicted_ms
    and ordered.bottleneck == usual.bottleneck
    and ordered.shards.size == usual.shards.size
    and every at, shard in usual.shards {
      is_permutation(ordered.shards[at].tests, shard.tests)
        and ordered.shards[at].fixtures == shard.fixtures
        and ordered.shards[at].predicted_ms == shard.predicted_ms
    }
}

pub spec fn is_failed_first(
  ordered: Plan,
  usual: Plan,
  chains: [Chain],
  failures: Failures,
) -> Bool {
  ordered.shards.size == usual.shards.size and every at, shard in usual.shards {
    is_by_priority(ordered.shards[at].tests, shard.tests, chains, failures)
  }
}

spec fn is_by_priority(
  ordered: [Test],
  usual: [Test],
  chains: [Chain],
  failures: Failures,
) -> Bool {
  any priorities: Priorities {
    are_priorities(priorities, usual, chains, failures)
      and is_ranked(ordered, usual, name => priority_of(name, priorities))
  }
}

spec fn is_by_failures(ordered: [Test], usual: [Test], failures: Failures) -> Bool {
  is_ranked(ordered, usual, name => failures_of(name, failures))
}

spec fn priority_of(test: Text, priorities: Priorities) -> Int { priorities.get(test) else 0 }

// This says what priorities are from the chains alone: chained tests have the same priority, which
// is no less than their own failures, and is the failures of a test that's joined to them.
spec fn are_priorities(
  priorities: Priorities,
  tests: [Test],
  chains: [Chain],
  failures: Failures,
) -> Bool {
  every test in tests {
    own = priority_of(test.name, priorities)
    own >= failures_of(test.name, failures)
      and (every next in tests {
        if is_link(test.name, next.name, chains) { own == priority_of(next.name, priorities) }
      })
      and any other in tests {
        are_joined(test.name, other.name, chains) and own == failures_of(other.name, failures)
      }
  }
}

// The highest scores come first, and ties are in their usual order.
spec fn is_ranked(ordered: [Test], usual: [Test], score: fn(Name) -> Int) -> Bool {
  every later in 0..ordered.size {
    every at in 0..later {
      lead = score(ordered[at].name) - score(ordered[later].name)
      lead > 0 or (lead == 0 and appears_before(usual, ordered[at], ordered[later]))
    }
  }
}

spec fn has_no_failures(failures: Failures) -> Bool {
  every name: Name { failures_of(name, failures) == 0 }
}

spec fn chained_tests_tie(failures: Failures, chains: [Chain]) -> Bool {
  every a: Name {
    every b: Name {
      if are_joined(a, b, chains) { failures_of(a, failures) == failures_of(b, failures) }
    }
  }
}
