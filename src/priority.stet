// Moves the tests that failed to the front of their shards, as far as the chains allow.
part proofs/priority

import ./chains { is_link }
import ./history { Failures, failures_of }
import ./input { Chain, Name }
import ./plan { Plan, Shard, keeps_chains }
import ./suite { Test }

// For each test that has any, the tests that come straight after it in a chain.
type Followers = Map<Name, List<Name>>

pub fn failed_first(planned: Plan, chains: [Chain], failures: Failures) -> Plan {
  proved require every shard in planned.shards { shard.tests.all_distinct(test => test.name) }
  proved require keeps_chains(planned.shards, chains)
  claim only_reorders(result, planned), keeps_chains(result.shards, chains)
  claim is_failed_first(result, planned, chains, failures)

  // Unless a test is chained after one with fewer failures, the failures alone decide.
  claim if favors_no_follower(failures, chains) {
    every at, shard in planned.shards { is_ranked(result.shards[at].tests, shard.tests, failures) }
  }

  claim if (every name: Name { failures_of(name, failures) == 0 }) { result == planned }

  followers = followers_in(chains)
  shards = planned.shards.map(shard => {
    Shard { ..shard, tests: by_priority(shard.tests, followers, failures) }
  })

  ordered = Plan { ..planned, shards }
  proof priorities_keep_chains(ordered, planned, chains, failures)
  proof only_a_clash_overrules_failures(ordered, planned, chains, failures)
  ordered
}

fn followers_in(chains: [Chain]) -> Followers {
  claim lists_followers(result, chains)

  var followers: Followers = Map()
  for done, chain in chains {
    invariant lists_followers(followers, chains[..done])

    for at in 1..chain.size {
      invariant every a: Name {
        every b: Name {
          is_follower(a, b, followers)
            == (is_link(a, b, chains[..done])
              or any k in 1..at { chain[k - 1] == a and chain[k] == b })
        }
      }

      followers.get_or_insert(chain[at - 1], []).push(chain[at])
    }
  }

  followers
}

// No test has a lower priority than its followers, and the sort is stable, so chains stay in order.
fn by_priority(tests: [Test], followers: Followers, failures: Failures) -> List<Test> {
  proved require tests.all_distinct(test => test.name)
  claim is_permutation(result, tests)
  claim every chains: List<Chain> {
    if lists_followers(followers, chains) { is_by_priority(result, tests, chains, failures) }
  }

  priority = priorities(tests, followers, failures)
  ordered = tests.sorted_by(test => -priority[test.name])
  prove every chains: List<Chain> {
    if lists_followers(followers, chains) { is_by_priority(ordered, tests, chains, failures) }
  } by {
    settled_priorities_are_right(ordered, tests, priority, followers, chains, failures)
  }

  ordered
}

// A test's priority is the most failures that it has, or that any test that waits for it has.
fn priorities(tests: [Test], followers: Followers, failures: Failures) -> Map<Text, Int> {
  proved require tests.all_distinct(test => test.name)
  claim every name: Text { result.has(name) == tests.any(test => test.name == name) }
  claim every test in tests { is_settled(test.name, result, followers, failures) }

  var priority = Map<Text, Int>()

  // A test's followers run later on its shard, so going backward reaches them first.
  for at, test in reverse tests {
    invariant every name: Text {
      priority.has(name) == tests[at..].any(each => each.name == name)
    }

    // One pass is enough, since a priority that's been set is final.
    invariant every each in tests[at..] { is_settled(each.name, priority, followers, failures) }

    var most = failures.get(test.name) else 0
    next = followers.get(test.name) else []
    for done, follower in next {
      invariant is_most(most, test.name, next[..done], priority, failures)

      most = max(most, priority[follower])
    }

    spec before = priority
    prove not priority.has(test.name)
    priority[test.name] = most
    prove is_settled(test.name, priority, followers, failures)
    prove every each in tests[at + 1..] {
      is_settled(each.name, priority, followers, failures)
    } by {
      stays_settled(each.name, before, priority, followers, failures)
    }
  }

  priority
}

// The plans differ in nothing but the order of each shard's tests.
pub spec fn only_reorders(ordered: Plan, usual: Plan) -> Bool {
  ordered.predicted_ms == usual.predicted_ms
    and ordered.bottleneck == usual.bottleneck
    and ordered.shards.size == usual.shards.size
    and every at, shard in usual.shards {
      is_permutation(ordered.shards[at].tests, shard.tests)
        and ordered.shards[at].fixtures == shard.fixtures
        and ordered.shards[at].predicted_ms == shard.predicted_ms
    }
}

pub spec fn is_failed_first(
  ordered: Plan,
  usual: Plan,
  chains: [Chain],
  failures: Failures,
) -> Bool {
  ordered.shards.size == usual.shards.size and every at, shard in usual.shards {
    is_by_priority(ordered.shards[at].tests, shard.tests, chains, failures)
  }
}

spec fn is_by_priority(
  ordered: [Test],
  usual: [Test],
  chains: [Chain],
  failures: Failures,
) -> Bool {
  any priority: Failures {
    are_priorities(priority, usual, chains, failures) and is_ranked(ordered, usual, priority)
  }
}

// Each is the highest of the test's own failures and its followers' priorities.
spec fn are_priorities(
  priority: Failures,
  tests: [Test],
  chains: [Chain],
  failures: Failures,
) -> Bool {
  every test in tests {
    is_priority(failures_of(test.name, priority), test.name, priority, tests, chains, failures)
  }
}

spec fn is_priority(
  own: Int,
  name: Name,
  priority: Failures,
  tests: [Test],
  chains: [Chain],
  failures: Failures,
) -> Bool {
  own >= failures_of(name, failures)
    and (every next in tests {
      if is_link(name, next.name, chains) { own >= failures_of(next.name, priority) }
    })
    and (own == failures_of(name, failures) or any next in tests {
      is_link(name, next.name, chains) and own == failures_of(next.name, priority)
    })
}

// The highest counts come first, and ties are in their usual order.
spec fn is_ranked(ordered: [Test], usual: [Test], counts: Failures) -> Bool {
  every later in 0..ordered.size {
    every at in 0..later {
      lead = failures_of(ordered[at].name, counts) - failures_of(ordered[later].name, counts)
      lead > 0 or (lead == 0 and appears_before(usual, ordered[at], ordered[later]))
    }
  }
}

spec fn favors_no_follower(failures: Failures, chains: [Chain]) -> Bool {
  every chain in chains {
    every at in 1..chain.size {
      failures_of(chain[at - 1], failures) >= failures_of(chain[at], failures)
    }
  }
}
