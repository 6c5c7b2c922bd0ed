// Turns the search's choices into shards. The search only says which shard each bundle is on, so a
// mistake there can make a plan slow, but can't lose a test, break a chain, miscount a time or
// leave a worker idle.
part rules, proofs/plan

import ./chains { are_joined, is_link, is_only_link, splits_no_chain }
import ./estimate
import ./input { Chain, Fixture, Input, Name }
import ./search
import ./suite {
  Suite, Test, bundles_only_chains, is_needed, places_keep_chains, places_keep_neighbors, true_ms,
}
import ./validity
import ./workload { Workload, tests_of }

pub type Workers = Size where it >= 1

pub data Shard {
  tests: List<Test>,  // In the order to run them.
  fixtures: List<Fixture>,
  predicted_ms: Int,
}

pub data Plan {
  shards: List<Shard>,
  predicted_ms: Int,

  // A test, or some chained tests, that would take as long as this plan even with a worker to
  // itself.
  bottleneck: List<Name>?,
}

// These claims, and the two lemmas below, are what a user is promised. rules.stet has their terms.
pub fn plan_for(given: Input, workers: Workers) -> Plan {
  // A suite is refused if it has a mistake, and never otherwise.
  claim succeeds == validity.is_valid(given)

  claim if succeeds {
    result.shards.size == workers and runs_each_test_once(result.shards, given)
  }

  claim if succeeds { keeps_chains(result.shards, given.chains) }
  claim if succeeds {
    every shard in result.shards { keeps_neighbors(shard.tests, given.chains) }
  }

  claim if succeeds { uses_every_worker_it_can(result.shards, given.chains) }
  claim if succeeds {
    every shard in result.shards { is_timed_as_given(shard, given) }
  }

  claim if succeeds { is_slowest(result.predicted_ms, result.shards) }
  claim if succeeds { is_slowest_first(result.shards) }
  claim if succeeds and result.bottleneck is some(names) {
    is_bottleneck(names, result.predicted_ms, given)
  }

  suite = suite_for(given)
  planned = Plan(suite, workers)
  proof division_keeps_chains(planned.shards, suite, given)
  proof division_is_timed_as_given(planned.shards, suite, given)
  proof bottleneck_is_as_given(planned, suite, given)
  planned
}

pub proof fn shuffling_keeps_the_plan(a: Input, b: Input, moved: [input.Test], workers: Workers) {
  require input.is_shuffle(a, b, moved)

  claim if plan_for(a, workers) returns plan { identical(plan_for(b, workers), plan) }

  if a.tests.all_distinct(test => test.name) { input.normalizing_undoes_a_shuffle(a, b, moved) }
}

// Whoever is told of a bottleneck can stop adding workers.
pub proof fn no_plan_beats_a_bottleneck(given: Input, workers: Workers, other_workers: Workers) {
  claim if plan_for(given, workers) returns plan and plan.bottleneck is not none {
    if plan_for(given, other_workers) returns other { other.predicted_ms >= plan.predicted_ms }
  }

  if plan_for(given, workers) returns plan and plan.bottleneck is some(names) {
    if plan_for(given, other_workers) returns other {
      some_shard_has_the_bottleneck(names, plan.predicted_ms, other.shards, given)
    }
  }
}

// The input is sorted first, so that no later step can depend on the order that it came in.
fn suite_for(given: Input) -> Suite {
  claim succeeds == validity.is_valid(given)
  claim if succeeds { stands_for(result, given) }

  normalized = given.normalized()
  proof validity.normalizing_keeps_validity(given, normalized)
  suite = Suite(normalized)
  prove bundles_only_chains(suite.tests, given.chains)

  prove every name: Name {
    suite.tests.count(test => test.name == name) == Int(given.tests.any(test => test.name == name))
  } by {
    prove normalized.tests.any(test => test.name == name)
      == given.tests.any(test => test.name == name)
  }

  spec tidied = given.tests.map(test => test.normalized())
  proof estimate.normalizing_keeps_estimates(given.tests, tidied, normalized.tests)

  prove places_keep_neighbors(suite.tests, given.chains)
  suite
}

fn Plan.new(suite: Suite, workers: Workers) -> Plan {
  claim result.shards.size == workers,
    divides(result.shards, suite),
    wastes_no_worker(result.shards)
  claim is_slowest(result.predicted_ms, result.shards), is_slowest_first(result.shards)
  claim if result.bottleneck is some(names) {
    any number: Size { is_bundle(names, number, result.predicted_ms, suite) }
  }

  work = Workload(suite)
  var shard_of = List<Size>.filled(work.bundles.size, 0)
  for shard, hand in search.best_hands(work, workers) {
    for bundle in hand.bundles { shard_of[bundle] = shard }
  }

  var shards = share_out(suite.tests, shard_of, workers).map(tests => Shard(tests, suite.fixtures))
  fill_idle(edit shards, suite)
  spec unsorted = shards
  shards.sort_by(shard => -shard.predicted_ms)
  proof order_keeps_division(unsorted, shards, suite)

  predicted_ms = shards.map(shard => shard.predicted_ms).max() else 0
  Plan { shards, predicted_ms, bottleneck: find_bottleneck(suite, work, predicted_ms) }
}

fn find_bottleneck(suite: Suite, work: Workload, plan_ms: Int) -> List<Name>? {
  proved require work.is_timed_as(suite)
  claim if result is some(names) {
    any number: Size { is_bundle(names, number, plan_ms, suite) }
  }

  longest = try work.bundles.find_where(bundle => work.alone_ms(bundle) == plan_ms)
  tests = suite.tests.filter(test => test.place.bundle == longest)
  names = tests.sorted_by(test => test.place.turn).map(test => test.name)
  prove is_bundle(names, longest, plan_ms, suite)
  names
}

// Returns each worker's tests, in the order to run them. `shard_of` is indexed by bundle.
fn share_out(tests: [Test], shard_of: [Size], workers: Workers) -> List<List<Test>> {
  claim result.size == workers
  claim every name: Name {
    result.sum(share => share.count(test => test.name == name))
      == tests.count(test => test.name == name)
  }

  claim every shard, share in result {
    every test in share { tests.has(test) and shard_of.get(test.place.bundle) == shard }
  }

  claim every share in result { is_in_order(share) }

  ordered = tests.sorted_by(test => (test.place.bundle, test.place.turn))
  prove is_in_order(ordered)
  var shares = List.filled(workers, List<Test>())
  for at, test in ordered {
    invariant shares.size == workers
    invariant every name: Name {
      shares.sum(share => share.count(each => each.name == name))
        == ordered[..at].count(each => each.name == name)
    }

    invariant every shard, share in shares {
      every each in share {
        ordered[..at].has(each) and shard_of.get(each.place.bundle) == shard
      }
    }

    invariant every share in shares { is_in_order(share) }

    shares[shard_of[test.place.bundle]].push(test)
  }

  shares
}

// The search leaves a worker idle if using it would save no time. Each such worker takes about half
// of the slowest shard that can be parted.
fn fill_idle(edit shards: List<Shard>, suite: Suite) {
  proved require divides(shards, suite)
  claim shards.size == old shards.size, divides(shards, suite), wastes_no_worker(shards)

  // The build is no slower for this.
  claim every ms: Int {
    if ends_within(ms, old shards) { ends_within(ms, shards) }
  }

  // Scanning these is many times faster than looking inside each shard again.
  var partable_ms = shards.map(shard => shard.partable_ms())
  for idle in 0..shards.size {
    invariant divides(shards, suite)
    invariant every at, shard in shards { partable_ms[at] == shard.partable_ms() }
    invariant every at in 0..idle { shards[at].tests.size > 0 }

    if not shards[idle].tests.is_empty() { continue }

    slowest = partable_ms.find_max_by(ms => ms) else never
    if partable_ms[slowest] == 0 {
      prove every at, shard in shards { is_one_bundle(shard.tests) } by {
        prove partable_ms[at] <= 0
        only_one_bundle_is_unpartable(shard, suite)
      }

      return
    }

    (first, second) = shards[slowest].halves(suite)
    spec before = shards
    (shards[slowest], shards[idle]) = (first, second)
    proof halving_keeps_division(before, shards, slowest, idle, suite)
    partable_ms[slowest] = shards[slowest].partable_ms()
    partable_ms[idle] = shards[idle].partable_ms()
  }
}

// Its time, or 0 unless it has more than one bundle. Its tests are in the order of their bundles.
fn Shard.partable_ms(self) -> Int {
  if @tests.first()?.place.bundle == @tests.last()?.place.bundle { 0 } else { @predicted_ms }
}

// Cuts before the middle test's bundle, or after it if it's the first.
fn Shard.halves(self, suite: Suite) -> (Shard, Shard) {
  proved require is_sound(self, suite), @partable_ms() != 0
  claim are_halves(result.0, result.1, self, suite)
  claim result.0.tests.size > 0, result.1.tests.size > 0
  claim result.0.predicted_ms <= @predicted_ms, result.1.predicted_ms <= @predicted_ms

  bundle = max(@tests[@tests.size / 2].place.bundle, @tests[0].place.bundle + 1)
  cut = @tests.find_where(test => test.place.bundle >= bundle) else never
  proof parts_take_no_longer(@tests, cut, suite.fixtures)
  (Shard(@tests[..cut], suite.fixtures), Shard(@tests[cut..], suite.fixtures))
}

fn Shard.new(take tests: List<Test>, all_fixtures: [Fixture]) -> Shard {
  claim identical(result.tests, old tests)
  claim result.predicted_ms == true_ms(result.tests, all_fixtures)
  claim lists_its_fixtures(result, all_fixtures)

  // Idle workers may far outnumber the tests, so they skip the pass over the fixtures.
  if tests.is_empty() { return Shard { tests, fixtures: [], predicted_ms: 0 } }

  needed = Set.of(tests.flat_map(test => test.fixtures))
  fixtures = all_fixtures.filter(fixture => needed.has(fixture.name))
  predicted_ms = tests.sum(test => test.ms) + fixtures.sum(fixture => fixture.setup_ms)
  Shard { tests, fixtures, predicted_ms }
}
