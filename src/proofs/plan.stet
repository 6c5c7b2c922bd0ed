// Lemmas about plans, and the terms that only their proofs use.
part of plan

// The suite has the tests, times and fixtures that the user gave, and its places follow the chains.
spec fn stands_for(suite: Suite, given: Input) -> Bool {
  given.tests.all_distinct(test => test.name)
    and (every name: Name {
      suite.tests.count(test => test.name == name)
        == Int(given.tests.any(test => test.name == name))
    })
    and (every test in suite.tests { is_as_given(test, given) })
    and is_permutation(suite.fixtures, given.fixtures)
    and places_keep_chains(suite.tests, given.chains)
    and places_keep_neighbors(suite.tests, given.chains)
    and bundles_only_chains(suite.tests, given.chains)
}

// A shard's tests, as planning a suite with these chains leaves them.
pub spec fn is_placed_by(chains: [Chain], tests: [Test]) -> Bool {
  tests.all_distinct(test => test.name)
    and places_keep_chains(tests, chains)
    and bundles_only_chains(tests, chains)
    and keeps_neighbors(tests, chains)
}

spec fn is_bundle(names: [Name], number: Int, ms: Int, suite: Suite) -> Bool {
  is_permutation(names, tests_of(number, suite.tests).map(test => test.name))
    and true_ms(tests_of(number, suite.tests), suite.fixtures) == ms
}

// By bundle, and within a bundle by turn.
spec fn is_in_order(tests: [Test]) -> Bool {
  every later in 0..tests.size {
    every at in 0..later {
      tests[at].place.bundle <= tests[later].place.bundle
        and not tests[later].place.is_before(tests[at].place)
    }
  }
}

spec fn is_one_bundle(tests: [Test]) -> Bool {
  every a in tests {
    every b in tests { a.place.bundle == b.place.bundle }
  }
}

spec fn share_no_bundle(one: Shard, other: Shard) -> Bool {
  every a in one.tests {
    every b in other.tests { a.place.bundle != b.place.bundle }
  }
}

spec fn is_sound(shard: Shard, suite: Suite) -> Bool {
  is_in_order(shard.tests)
    and (every test in shard.tests { suite.tests.has(test) })
    and shard.predicted_ms == true_ms(shard.tests, suite.fixtures)
    and lists_its_fixtures(shard, suite.fixtures)
}

spec fn keeps_bundles(shards: [Shard]) -> Bool {
  every one in 0..shards.size {
    every other in 0..shards.size { one == other or share_no_bundle(shards[one], shards[other]) }
  }
}

// Each test is on one sound shard, with the rest of its bundle.
spec fn divides(shards: [Shard], suite: Suite) -> Bool {
  (every name: Name {
    times_run(shards, name) == suite.tests.count(test => test.name == name)
  })
    and (every shard in shards { is_sound(shard, suite) })
    and keeps_bundles(shards)
}

spec fn wastes_no_worker(shards: [Shard]) -> Bool {
  shards.all(shard => shard.tests.size > 0) or shards.all(shard => is_one_bundle(shard.tests))
}

spec fn are_halves(first: Shard, second: Shard, whole: Shard, suite: Suite) -> Bool {
  identical(first.tests + second.tests, whole.tests)
    and is_sound(first, suite)
    and is_sound(second, suite)
    and share_no_bundle(first, second)
}

// priority.stet needs this, since it goes by the tests' places and not by the chains.
pub proof fn shards_are_placed_by_chains(given: Input, workers: Workers) {
  claim if plan_for(given, workers) returns planned {
    every shard in planned.shards { is_placed_by(given.chains, shard.tests) }
  }

  if suite_for(given) returns suite and plan_for(given, workers) returns planned {
    division_keeps_chains(planned.shards, suite, given)
  }
}

proof fn division_keeps_chains(shards: [Shard], suite: Suite, given: Input) {
  require divides(shards, suite), stands_for(suite, given)
  claim keeps_chains(shards, given.chains)
  claim every at, shard in shards { is_placed_by(given.chains, shard.tests) } by {
    shard_has_no_repeats(shards, at)
    shard_keeps_neighbors(shard.tests, suite, given.chains)
  }
}

proof fn division_is_timed_as_given(shards: [Shard], suite: Suite, given: Input) {
  require divides(shards, suite), stands_for(suite, given)
  claim every at, shard in shards { is_timed_as_given(shard, given) } by {
    shard_has_no_repeats(shards, at)
    time_is_as_given(shard.tests, given)
  }
}

proof fn bottleneck_is_as_given(planned: Plan, suite: Suite, given: Input) {
  require stands_for(suite, given)
  claim every number: Size {
    if planned.bottleneck is some(names) and is_bundle(names, number, planned.predicted_ms, suite) {
      is_bottleneck(names, planned.predicted_ms, given)
    }
  } by {
    if planned.bottleneck is some(names) {
      bundle_is_bottleneck(names, number, planned.predicted_ms, suite, given)
    }
  }
}

proof fn shard_has_no_repeats(shards: [Shard], number: Int) {
  require 0 <= number < shards.size, every name: Name { times_run(shards, name) <= 1 }
  claim shards[number].tests.all_distinct(test => test.name)
}

proof fn time_is_as_given(tests: [Test], given: Input) {
  require tests.all_distinct(test => test.name), given.tests.all_distinct(test => test.name)
  require every test in tests { is_as_given(test, given) }
  claim true_ms(tests, given.fixtures) == alone_ms(tests.map(test => test.name), given)

  tests_time_is_as_given(tests, given)
  prove every fixture in given.fixtures {
    is_needed(fixture, tests) == is_needed_by(tests.map(test => test.name), fixture, given)
  }
}

proof fn tests_time_is_as_given(tests: [Test], given: Input) {
  require tests.all_distinct(test => test.name), given.tests.all_distinct(test => test.name)
  require every test in tests { is_as_given(test, given) }
  claim tests.sum(test => test.ms) == named_tests_ms(tests.map(test => test.name), given)

  if tests.last() is some(last) {
    spec rest = tests[..tests.size - 1]
    spec names = tests.map(test => test.name)
    spec rest_names = rest.map(test => test.name)
    tests_time_is_as_given(rest, given)
    if given.tests.find_where(test => test.name == last.name) is some(at) {
      sum_differs_at(
        given.tests,
        at,
        test => if names.has(test.name) { estimate.expected_ms(test, given.tests) } else { 0 },
        test => if rest_names.has(test.name) { estimate.expected_ms(test, given.tests) } else { 0 },
      )
    }
  }
}

proof fn bundle_is_bottleneck(names: [Name], number: Int, ms: Int, suite: Suite, given: Input) {
  require is_bundle(names, number, ms, suite), given.tests.all_distinct(test => test.name)
  require every test in suite.tests { is_as_given(test, given) }
  require is_permutation(suite.fixtures, given.fixtures),
    bundles_only_chains(suite.tests, given.chains)
  claim is_bottleneck(names, ms, given)

  spec tests = tests_of(number, suite.tests)
  time_is_as_given(tests, given)
  more_tests_take_longer(names, tests.map(test => test.name), given)
  more_tests_take_longer(tests.map(test => test.name), names, given)
}

proof fn more_tests_take_longer(few: [Name], more: [Name], given: Input) {
  require every name in few { more.has(name) }
  claim alone_ms(few, given) <= alone_ms(more, given)
}

proof fn some_shard_has_the_bottleneck(names: [Name], ms: Int, shards: [Shard], given: Input) {
  require is_bottleneck(names, ms, given), keeps_chains(shards, given.chains), shards.size > 0
  require chains.are_listed(given.chains, given.tests.map(test => test.name))
  require runs_each_test_once(shards, given)
  claim any shard in shards { alone_ms(shard.tests.map(test => test.name), given) >= ms }

  prove every listed in given.tests {
    any shard in shards {
      any test in shard.tests { test.name == listed.name }
    }
  }

  spec home = shards.find_where(shard => shard.tests.any(test => names.has(test.name))) else 0
  spec side = shards[home].tests.map(test => test.name)
  prove splits_no_chain(side, given.chains)
  more_tests_take_longer(names, side, given)
}

proof fn shard_keeps_neighbors(tests: [Test], suite: Suite, chains: [Chain]) {
  require is_in_order(tests), every test in tests { suite.tests.has(test) }
  require places_keep_chains(suite.tests, chains), bundles_only_chains(suite.tests, chains)
  require places_keep_neighbors(suite.tests, chains), tests.all_distinct(test => test.name)
  claim keeps_neighbors(tests, chains)
}

proof fn only_one_bundle_is_unpartable(shard: Shard, suite: Suite) {
  require is_sound(shard, suite), shard.partable_ms() <= 0
  claim is_one_bundle(shard.tests)
}

proof fn parts_take_no_longer(tests: [Test], cut: Int, fixtures: [Fixture]) {
  require 0 <= cut <= tests.size
  claim true_ms(tests[..cut], fixtures) <= true_ms(tests, fixtures)
  claim true_ms(tests[cut..], fixtures) <= true_ms(tests, fixtures)
}

proof fn halving_keeps_division(
  before: [Shard],
  after: [Shard],
  whole: Int,
  idle: Int,
  suite: Suite,
) {
  require 0 <= whole < before.size,
    0 <= idle < before.size,
    whole != idle,
    after.size == before.size
  require divides(before, suite), before[idle].tests.size == 0
  require are_halves(after[whole], after[idle], before[whole], suite)
  require identical(after, before.with_item_at(whole, after[whole]).with_item_at(idle, after[idle]))
  claim divides(after, suite)

  prove keeps_bundles(after)
}

proof fn order_keeps_division(a: [Shard], b: [Shard], suite: Suite) {
  require is_permutation(a, b), divides(a, suite)
  claim divides(b, suite)
}
