// The terms in which a user is promised things about a plan. None of this runs.
part of plan

// Every test runs exactly once, and nothing else runs.
spec fn runs_each_test_once(shards: [Shard], given: Input) -> Bool {
  every name: Name {
    times_run(shards, name) == Int(given.tests.any(test => test.name == name))
  }
}

spec fn times_run(shards: [Shard], name: Name) -> Int {
  shards.sum(shard => shard.tests.count(test => test.name == name))
}

// Wherever `first` and `second` appear, it's on one shard and in that order.
spec fn runs_before(shards: [Shard], first: Name, second: Name) -> Bool {
  every one, shard in shards {
    every other, other_shard in shards {
      every at, a in shard.tests {
        every later, b in other_shard.tests {
          if a.name == first and b.name == second { one == other and at < later }
        }
      }
    }
  }
}

pub spec fn keeps_chains(shards: [Shard], chains: [Chain]) -> Bool {
  every chain in chains {
    every at in 1..chain.size { runs_before(shards, chain[at - 1], chain[at]) }
  }
}

// Two neighbors in a chain run back to back, unless another chain gives the first a different next
// test or the second a different previous one. Even then, chains join any test between to them.
pub spec fn keeps_neighbors(tests: [Test], chains: [Chain]) -> Bool {
  every last in 0..tests.size {
    every first in 0..last {
      if is_link(tests[first].name, tests[last].name, chains) {
        (last == first + 1 or not is_only_link(tests[first].name, tests[last].name, chains))
          and every at in first..last { are_joined(tests[first].name, tests[at].name, chains) }
      }
    }
  }
}

// No worker is idle while another has tests that could be parted without breaking a chain.
spec fn uses_every_worker_it_can(shards: [Shard], chains: [Chain]) -> Bool {
  shards.all(shard => shard.tests.size > 0)
    or every shard in shards { are_all_joined(shard.tests.map(test => test.name), chains) }
}

// The shard's time, its tests' times and its fixtures all follow from what the user gave.
spec fn is_timed_as_given(shard: Shard, given: Input) -> Bool {
  shard.predicted_ms == alone_ms(shard.tests.map(test => test.name), given)
    and (every test in shard.tests { is_as_given(test, given) })
    and lists_its_fixtures(shard, given.fixtures)
}

// No test is free, since `expected_ms` is at least 1.
spec fn is_as_given(test: Test, given: Input) -> Bool {
  any listed in given.tests {
    listed.name == test.name
      and is_permutation(listed.fixtures, test.fixtures)
      and test.ms == estimate.expected_ms(listed, given.tests)
      and test.is_new == (listed.timings_ms.size == 0)
  }
}

// How long the tests with these names take on one shard, worked out from what the user gave. A
// valid suite lists no test or fixture twice, so each is counted once.
pub spec fn alone_ms(names: [Name], given: Input) -> Int {
  named_tests_ms(names, given) + given.fixtures.sum(fixture => {
    if is_needed_by(names, fixture, given) { fixture.setup_ms } else { 0 }
  })
}

spec fn named_tests_ms(names: [Name], given: Input) -> Int {
  given.tests.sum(test => if names.has(test.name) {
    estimate.expected_ms(test, given.tests)
  } else {
    0
  })
}

spec fn is_needed_by(names: [Name], fixture: Fixture, given: Input) -> Bool {
  any test in given.tests { names.has(test.name) and test.fixtures.has(fixture.name) }
}

// These tests take `ms` by themselves, and can't be parted without breaking a chain.
pub spec fn is_bottleneck(names: [Name], ms: Int, given: Input) -> Bool {
  alone_ms(names, given) == ms
    and (every name in names {
      any test in given.tests { test.name == name }
    })
    and are_all_joined(names, given.chains)
}

spec fn are_all_joined(names: [Name], chains: [Chain]) -> Bool {
  every a in names {
    every b in names { are_joined(a, b, chains) }
  }
}

spec fn lists_its_fixtures(shard: Shard, fixtures: [Fixture]) -> Bool {
  is_permutation(shard.fixtures, fixtures.filter(fixture => is_needed(fixture, shard.tests)))
}

spec fn is_slowest(ms: Int, shards: [Shard]) -> Bool {
  shards.all(shard => shard.predicted_ms <= ms) and shards.any(shard => shard.predicted_ms == ms)
}

// No test is free, so this also puts idle shards last.
spec fn is_slowest_first(shards: [Shard]) -> Bool {
  every at in 1..shards.size { shards[at - 1].predicted_ms >= shards[at].predicted_ms }
}

spec fn ends_within(ms: Int, shards: [Shard]) -> Bool {
  every shard in shards { shard.predicted_ms <= ms }
}
