// Lemmas about running failed tests first, and the terms that only their proofs use.
part of priority

spec fn is_most(most: Int, bundle: Int, tests: [Test], failures: Failures) -> Bool {
  (every test in tests {
    if test.place.bundle == bundle { most >= failures_of(test.name, failures) }
  })
    and any test in tests {
      test.place.bundle == bundle and most == failures_of(test.name, failures)
    }
}

spec fn links_go_forward(tests: [Test], chains: [Chain]) -> Bool {
  every a in 0..tests.size {
    every b in 0..tests.size {
      if is_link(tests[a].name, tests[b].name, chains) { a < b }
    }
  }
}

proof fn priorities_keep_links(
  ordered: [Test],
  usual: [Test],
  chains: [Chain],
  failures: Failures,
) {
  require is_permutation(ordered, usual), is_by_priority(ordered, usual, chains, failures)
  require links_go_forward(usual, chains)
  claim links_go_forward(ordered, chains)
}

// A test that ends up between two chained ones has their priority, so it was between them already.
proof fn priorities_keep_neighbors(
  ordered: [Test],
  usual: [Test],
  chains: [Chain],
  failures: Failures,
) {
  require is_permutation(ordered, usual), is_by_priority(ordered, usual, chains, failures)
  require usual.all_distinct(test => test.name), keeps_neighbors(usual, chains)
  claim keeps_neighbors(ordered, chains)
}

proof fn priorities_keep_chains(ordered: Plan, usual: Plan, chains: [Chain], failures: Failures) {
  require only_reorders(ordered, usual), is_failed_first(ordered, usual, chains, failures)
  require keeps_chains(usual.shards, chains)
  require every shard in usual.shards { is_placed_by(chains, shard.tests) }
  claim keeps_chains(ordered.shards, chains)
  claim every shard in ordered.shards { keeps_neighbors(shard.tests, chains) }

  prove every at, shard in ordered.shards { links_go_forward(shard.tests, chains) } by {
    priorities_keep_links(shard.tests, usual.shards[at].tests, chains, failures)
  }

  prove every at, shard in ordered.shards { keeps_neighbors(shard.tests, chains) } by {
    priorities_keep_neighbors(shard.tests, usual.shards[at].tests, chains, failures)
  }
}

proof fn ties_move_nothing(ordered: [Test], usual: [Test], failures: Failures) {
  require is_permutation(ordered, usual), is_by_failures(ordered, usual, failures)
  require usual.all_distinct(test => test.name), has_no_failures(failures)
  claim identical(ordered, usual)

  permutation_sorted(usual, ordered, (a, b) => appears_before(usual, a, b))
}

proof fn no_failures_move_nothing(ordered: Plan, usual: Plan, chains: [Chain], failures: Failures) {
  require only_reorders(ordered, usual), is_failed_first(ordered, usual, chains, failures)
  require every shard in usual.shards { shard.tests.all_distinct(test => test.name) }
  claim if has_no_failures(failures) { ordered == usual }

  if has_no_failures(failures) {
    prove every at, shard in usual.shards { ordered.shards[at] == shard } by {
      ties_move_nothing(ordered.shards[at].tests, shard.tests, failures)
    }
  }
}
