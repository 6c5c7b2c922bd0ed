// Lemmas about running failed tests first, and the terms that only their proofs use.
part of priority

spec fn is_follower(first: Name, second: Name, followers: Followers) -> Bool {
  followers.get(first) is some(names) and names.has(second)
}

spec fn lists_followers(followers: Followers, chains: [Chain]) -> Bool {
  every a: Name {
    every b: Name { is_follower(a, b, followers) == is_link(a, b, chains) }
  }
}

spec fn is_most(
  most: Int,
  name: Name,
  next: [Name],
  priority: Failures,
  failures: Failures,
) -> Bool {
  most >= failures_of(name, failures)
    and (every each in next { priority.has(each) and most >= failures_of(each, priority) })
    and (most == failures_of(name, failures)
      or any each in next { most == failures_of(each, priority) })
}

spec fn is_settled(
  name: Name,
  priority: Failures,
  followers: Followers,
  failures: Failures,
) -> Bool {
  priority.has(name)
    and is_most(failures_of(name, priority), name, followers.get(name) else [], priority, failures)
}

spec fn links_go_forward(tests: [Test], chains: [Chain]) -> Bool {
  every a in 0..tests.size {
    every b in 0..tests.size {
      if is_link(tests[a].name, tests[b].name, chains) { a < b }
    }
  }
}

proof fn stays_settled(
  name: Name,
  before: Failures,
  after: Failures,
  followers: Followers,
  failures: Failures,
) {
  require is_settled(name, before, followers, failures)
  require every other: Text {
    if before.has(other) { after.get(other) == before.get(other) }
  }

  claim is_settled(name, after, followers, failures)
}

proof fn settled_priorities_are_right(
  ordered: [Test],
  tests: [Test],
  priority: Failures,
  followers: Followers,
  chains: [Chain],
  failures: Failures,
) {
  require lists_followers(followers, chains), is_ranked(ordered, tests, priority)
  require every name: Text { priority.has(name) == tests.any(test => test.name == name) }
  require every test in tests { is_settled(test.name, priority, followers, failures) }
  claim is_by_priority(ordered, tests, chains, failures)

  prove are_priorities(priority, tests, chains, failures)
}

proof fn priorities_keep_links(
  ordered: [Test],
  usual: [Test],
  chains: [Chain],
  failures: Failures,
) {
  require is_permutation(ordered, usual), is_by_priority(ordered, usual, chains, failures)
  require links_go_forward(usual, chains)
  claim links_go_forward(ordered, chains)
}

proof fn priorities_keep_chains(ordered: Plan, usual: Plan, chains: [Chain], failures: Failures) {
  require only_reorders(ordered, usual), is_failed_first(ordered, usual, chains, failures)
  require keeps_chains(usual.shards, chains)
  claim keeps_chains(ordered.shards, chains)

  prove every at, shard in ordered.shards { links_go_forward(shard.tests, chains) } by {
    priorities_keep_links(shard.tests, usual.shards[at].tests, chains, failures)
  }
}

proof fn priorities_are_failures(
  from: Int,
  priority: Failures,
  tests: [Test],
  chains: [Chain],
  failures: Failures,
) {
  require 0 <= from <= tests.size, are_priorities(priority, tests, chains, failures)
  require links_go_forward(tests, chains), favors_no_follower(failures, chains)
  claim every at in from..tests.size {
    failures_of(tests[at].name, priority) == failures_of(tests[at].name, failures)
  }

  decreases tests.size - from

  if from < tests.size {
    priorities_are_failures(from + 1, priority, tests, chains, failures)
  }
}

proof fn failures_rank_a_shard(
  ordered: [Test],
  usual: [Test],
  chains: [Chain],
  failures: Failures,
) {
  require is_permutation(ordered, usual), is_by_priority(ordered, usual, chains, failures)
  require links_go_forward(usual, chains), favors_no_follower(failures, chains)
  claim is_ranked(ordered, usual, failures)

  prove every priority: Failures {
    if are_priorities(priority, usual, chains, failures) and is_ranked(ordered, usual, priority) {
      is_ranked(ordered, usual, failures)
    }
  } by {
    priorities_are_failures(0, priority, usual, chains, failures)
  }
}

proof fn ties_move_nothing(ordered: [Test], usual: [Test], failures: Failures) {
  require is_permutation(ordered, usual), is_ranked(ordered, usual, failures)
  require usual.all_distinct(test => test.name),
    every name: Name { failures_of(name, failures) == 0 }
  claim identical(ordered, usual)

  permutation_sorted(usual, ordered, (a, b) => appears_before(usual, a, b))
}

proof fn only_a_clash_overrules_failures(
  ordered: Plan,
  usual: Plan,
  chains: [Chain],
  failures: Failures,
) {
  require only_reorders(ordered, usual), is_failed_first(ordered, usual, chains, failures)
  require keeps_chains(usual.shards, chains)
  require every shard in usual.shards { shard.tests.all_distinct(test => test.name) }
  claim if favors_no_follower(failures, chains) {
    every at, shard in usual.shards { is_ranked(ordered.shards[at].tests, shard.tests, failures) }
  }

  claim if (every name: Name { failures_of(name, failures) == 0 }) { ordered == usual }

  if favors_no_follower(failures, chains) {
    prove every at, shard in usual.shards {
      is_ranked(ordered.shards[at].tests, shard.tests, failures)
    } by {
      failures_rank_a_shard(ordered.shards[at].tests, shard.tests, chains, failures)
    }
  }

  if (every name: Name { failures_of(name, failures) == 0 }) {
    prove every at, shard in usual.shards { ordered.shards[at] == shard } by {
      ties_move_nothing(ordered.shards[at].tests, shard.tests, failures)
    }
  }
}
