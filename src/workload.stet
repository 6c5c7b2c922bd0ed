// The suite as the search sees it: bundles and fixtures, by number.
import ./input { Name }
import ./suite { Suite }

pub data Bundle {
  ms: Int,               // Its tests' time, without any setup.
  fixtures: List<Size>,  // In ascending order, with no repeats.
}

// `bundles` is indexed by the bundle in a test's place, and `setup_ms` by a bundle's fixtures.
pub data Workload { setup_ms: List<Int>, bundles: List<Bundle> }

// The bundles that one worker is dealt, and how long they take with their fixtures.
pub data Hand { bundles: List<Size> = [], ms: Int = 0 }

// Fixtures are numbered from the slowest. Those that take no time are left out, since there's
// nothing to gain by sharing them.
pub fn Workload.new(suite: Suite) -> Workload {
  slow_fixtures = suite.fixtures.filter(each => each.setup_ms > 0).sorted_by(each => -each.setup_ms)
  var numbers = Map<Name, Size>()
  for number, fixture in slow_fixtures { numbers[fixture.name] = number }

  var bundles = List<Bundle>()
  for test in suite.tests {
    bundles.grow_to(test.place.bundle + 1, Bundle { ms: 0, fixtures: [] })
    edit bundle = bundles[test.place.bundle]
    bundle.ms += test.ms
    bundle.fixtures.append(test.fixtures.filter_map(name => numbers.get(name)))
  }

  for edit bundle in bundles {
    bundle.fixtures.sort()
    bundle.fixtures.dedup()
  }

  Workload { setup_ms: slow_fixtures.map(fixture => Int(fixture.setup_ms)), bundles }
}

// How long a bundle takes on a shard of its own.
pub fn Workload.alone_ms(self, bundle: Bundle) -> Int {
  bundle.ms + bundle.fixtures.sum(fixture => @setup_ms[fixture])
}

// No plan can be faster than this: the longest bundle has to run somewhere, and the workers have to
// get through every test, and every fixture that's needed, at least once.
pub fn Workload.floor_ms(self, workers: Int) -> Int {
  require workers >= 1

  needed = Set.of(@bundles.flat_map(bundle => bundle.fixtures)).keys()
  serial_ms = @bundles.sum(bundle => bundle.ms) + needed.sum(fixture => @setup_ms[fixture])
  longest_ms = @bundles.map(bundle => @alone_ms(bundle)).max() else 0
  max(longest_ms, serial_ms.ceil_div(workers))
}

pub fn slowest_ms(hands: [Hand]) -> Int { hands.map(hand => hand.ms).max() else 0 }
