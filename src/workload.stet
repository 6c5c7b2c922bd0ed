// The suite as the search sees it: bundles and fixtures, by number.
part proofs/workload

import ./input { Fixture, Name }
import ./suite { Suite, Test, is_needed, true_ms }

pub data Bundle {
  ms: Int,               // Its tests' time, without any setup.
  fixtures: List<Size>,  // In ascending order, with no repeats.
}

// `bundles` is indexed by the bundle in a test's place, and `setup_ms` by a bundle's fixtures.
pub data Workload { setup_ms: List<Int>, bundles: List<Bundle> }

// The bundles that one worker is dealt, and how long they take with their fixtures.
pub data Hand { bundles: List<Size> = [], ms: Int = 0 }

// Fixtures are numbered from the slowest. Those that take no time are left out, since there's
// nothing to gain by sharing them.
pub fn Workload.new(suite: Suite) -> Workload {
  claim result.is_timed_as(suite)

  slow_fixtures = suite.fixtures.filter(each => each.setup_ms > 0).sorted_by(each => -each.setup_ms)
  var bundles = gather(suite.tests, slow_fixtures)
  for done, edit bundle in bundles {
    invariant every number, each in bundles {
      describes(each, tests_of(number, suite.tests), slow_fixtures)
    }

    invariant every each in bundles[..done] { each.fixtures.all_distinct(fixture => fixture) }

    bundle.fixtures.sort()
    bundle.fixtures.dedup()
  }

  prove every number, bundle in bundles {
    bundle.ms + bundle.fixtures.sum(at => slow_fixtures[at].setup_ms)
      == true_ms(tests_of(number, suite.tests), suite.fixtures)
  } by {
    setup_adds_up(bundle.fixtures, slow_fixtures, tests_of(number, suite.tests))
  }

  Workload { setup_ms: slow_fixtures.map(fixture => Int(fixture.setup_ms)), bundles }
}

// The ranks of a bundle's fixtures by their setup, slowest first. Those are just their numbers,
// since `Workload.new` numbers fixtures from the slowest, and sorts each bundle's.
pub fn ranks_by_setup(fixtures: [Size]) -> List<Int> { fixtures.map(fixture => Int(fixture)) }

// Adds up each bundle's tests. Its fixtures are numbered as in `fixtures`, and may repeat.
fn gather(tests: [Test], fixtures: [Fixture]) -> List<Bundle> {
  proved require fixtures.all_distinct(fixture => fixture.name)
  claim describes_all(result, tests, fixtures)

  var numbers = Map<Name, Size>()
  for number, fixture in fixtures {
    invariant every name, at in numbers { at < number and fixtures[at].name == name }
    invariant every at in 0..number { numbers.get(fixtures[at].name) == at }

    numbers[fixture.name] = number
  }

  var bundles = List<Bundle>()
  for done, test in tests {
    invariant describes_all(bundles, tests[..done], fixtures)

    bundles.grow_to(test.place.bundle + 1, Bundle { ms: 0, fixtures: [] })
    spec before = bundles
    needed = test.fixtures.filter_map(name => numbers.get(name))
    edit bundle = bundles[test.place.bundle]
    bundle.ms += test.ms
    bundle.fixtures.extend(needed)
    proof adding_a_test(before, bundles, tests[..done], test, needed, fixtures)
  }

  bundles
}

// Each bundle takes as long by itself as its tests do with the fixtures that they need.
pub spec fn Workload.is_timed_as(self, suite: Suite) -> Bool {
  every number, bundle in @bundles {
    (every fixture in bundle.fixtures { fixture < @setup_ms.size })
      and bundle.ms + bundle.fixtures.sum(fixture => @setup_ms[fixture])
        == true_ms(tests_of(number, suite.tests), suite.fixtures)
  }
}

pub spec fn tests_of(bundle: Int, tests: [Test]) -> [Test] {
  tests.filter(test => test.place.bundle == bundle)
}

// How long a bundle takes on a shard of its own.
pub fn Workload.alone_ms(self, bundle: Bundle) -> Int {
  bundle.ms + bundle.fixtures.sum(fixture => @setup_ms[fixture])
}

// For each fixture, the bundles that need it.
pub fn Workload.users(self) -> List<List<Size>> {
  var users = List.filled(@setup_ms.size, List<Size>())
  for number, bundle in @bundles {
    for fixture in bundle.fixtures { users[fixture].push(number) }
  }

  users
}

// No plan can be faster than this: the longest bundle has to run somewhere, and the workers have to
// get through every test, and every fixture that's needed, at least once.
pub fn Workload.floor_ms(self, workers: Int) -> Int {
  require workers >= 1

  needed = Set.of(@bundles.flat_map(bundle => bundle.fixtures)).keys()
  serial_ms = @bundles.sum(bundle => bundle.ms) + needed.sum(fixture => @setup_ms[fixture])
  longest_ms = @bundles.map(bundle => @alone_ms(bundle)).max() else 0
  max(longest_ms, serial_ms.ceil_div(workers))
}

pub fn slowest_ms(hands: [Hand]) -> Int { hands.map(hand => hand.ms).max() else 0 }
