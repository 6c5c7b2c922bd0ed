// Turns the search's choices into shards. The search only says which shard each bundle is on, so a
// mistake there can make a plan slow, but can't lose a test, break a chain or miscount a time.
import ./input { Fixture, Input, Name }
import ./search
import ./suite { Suite, Test }
import ./workload { Workload }

pub type Workers = Size where it >= 1

pub data Shard {
  tests: List<Test>,  // In the order to run them.
  fixtures: List<Fixture>,
  predicted_ms: Int,
}

pub data Plan {
  shards: List<Shard>,
  predicted_ms: Int,

  // A test, or some chained tests, that would take as long as this plan even with a worker to
  // itself.
  bottleneck: List<Name>?,
}

pub fn plan_for(given: Input, workers: Workers) -> Plan {
  suite = Suite(given.normalized())
  work = Workload(suite)
  var shard_of = List<Size>.filled(work.bundles.size, 0)
  for shard, hand in search.best_hands(work, workers) {
    for bundle in hand.bundles { shard_of[bundle] = shard }
  }

  shards = share_out(suite.tests, shard_of, workers).map(tests => Shard(tests, suite.fixtures))
  predicted_ms = shards.map(shard => shard.predicted_ms).max() else 0
  Plan { shards, predicted_ms, bottleneck: find_bottleneck(suite, work, predicted_ms) }
}

fn find_bottleneck(suite: Suite, work: Workload, plan_ms: Int) -> List<Name>? {
  longest = try work.bundles.find_where(bundle => work.alone_ms(bundle) == plan_ms)
  tests = suite.tests.filter(test => test.place.bundle == longest)
  tests.sorted_by(test => test.place.turn).map(test => test.name)
}

// Returns each worker's tests, in the order to run them. `shard_of` is indexed by bundle.
fn share_out(tests: [Test], shard_of: [Size], workers: Workers) -> List<List<Test>> {
  var shares = List.filled(workers, List<Test>())
  for test in tests.sorted_by(test => (test.place.bundle, test.place.turn)) {
    shares[shard_of[test.place.bundle]].push(test)
  }

  shares
}

fn Shard.new(take tests: List<Test>, all_fixtures: [Fixture]) -> Shard {
  needed = Set.of(tests.flat_map(test => test.fixtures))
  fixtures = all_fixtures.filter(fixture => needed.has(fixture.name))
  predicted_ms = tests.sum(test => test.ms) + fixtures.sum(fixture => fixture.setup_ms)
  Shard { tests, fixtures, predicted_ms }
}
