// Generated suites, and a plain model of their times that reads only what the user gave.
import random
import ./input { Fixture, Input, Name }
import ./samples { Short }

pub type Position = Int where 0 <= it < 20
pub data SampleTest { timings_ms: List<Short>, fixtures: List<Position> }

// The chains all follow `order`, so they overlap but never contradict each other.
pub data SampleInput {
  setup_ms: [Short; 3],
  tests: List<SampleTest>,
  chains: List<List<Position>>,
  order: u64,
}

pub fn SampleInput.input(self) -> Input {
  tests = @tests.first_items(20)
  var names = List.filled_by(tests.size, at => awkward_name(at))
  var rng = random.new(@order)
  rng.shuffle(edit names)

  Input {
    fixtures: List.filled_by(3, at => Fixture { name: "fixture {at}", setup_ms: @setup_ms[at] }),
    tests: List.filled_by(tests.size, at => input.Test {
      name: names[at],
      timings_ms: tests[at].timings_ms.map(ms => input.Milliseconds(ms)),
      fixtures: tests[at].fixtures.first_items(3).map(number => Name("fixture {number % 3}")),
    }),
    chains: @chains.first_items(3).map(chain => {
      Set.of(chain.first_items(4)).keys().sorted().filter_map(at => names.get(at))
    }),
  }
}

// Some of these would be spoiled by trimming, quoting or splitting at spaces.
fn awkward_name(number: Int) -> Name {
  match number % 4 {
    0 => "test {number}"
    1 => " {number}  ms "
    2 => "\"é\\n{number}"
    else => "--{number}"
  }
}

// A suite with exactly `bundle_count` bundles. Drawn lists are seldom this long.
pub fn seeded(seed: u64, bundle_count: Size) -> Input {
  var rng = random.new(seed)
  longest_ms = 10.pow(1 + rng.below(4))
  fixtures = List.filled_by(rng.below(6), at => Fixture {
    name: "fixture {at}",
    setup_ms: rng.below(longest_ms),
  })

  var given = Input { fixtures, tests: [] }
  for _ in 0..bundle_count {
    var chain = List<Name>()
    for _ in 0..max(rng.below(6) - 2, 1) {
      name = awkward_name(given.tests.size)
      chain.push(name)
      given.tests.push(input.Test {
        name,
        timings_ms: List.filled_by(rng.below(4), _ => input.Milliseconds(rng.below(longest_ms))),
        fixtures: fixtures.filter(_ => rng.below(3) == 0).map(fixture => fixture.name),
      })
    }

    rng.shuffle(edit chain)
    if chain.size > 1 { given.chains.push(chain) }
  }

  given
}

pub fn shuffled(take given: Input, seed: u64) -> Input {
  var rng = random.new(seed)
  rng.shuffle(edit given.fixtures)
  rng.shuffle(edit given.tests)
  rng.shuffle(edit given.chains)
  for edit test in given.tests {
    rng.shuffle(edit test.timings_ms)
    rng.shuffle(edit test.fixtures)
  }

  given
}

// Drops the shortest and the longest until one or two are left.
fn model_median(times: [Int]) -> Int {
  var left = times.sorted()
  while left.size > 2 { left = copy left[1..left.size - 1] }
  left.sum().ceil_div(left.size)
}

fn model_timed_ms(test: input.Test) -> Int {
  max(model_median(test.timings_ms.map(ms => Int(ms))), 1)
}

pub fn model_test_ms(given: Input, name: Name) -> Int {
  test = given.tests.first_where(each => each.name == name) else never
  if not test.timings_ms.is_empty() { return model_timed_ms(test) }

  timed = given.tests.filter(each => not each.timings_ms.is_empty())
  var guess = 0
  for fixture in test.fixtures {
    times = timed.filter(each => each.fixtures.has(fixture)).map(each => model_timed_ms(each))
    if not times.is_empty() { guess = max(guess, model_median(times)) }
  }

  if guess > 0 { return guess }
  if timed.is_empty() { 1000 } else { model_median(timed.map(each => model_timed_ms(each))) }
}

pub fn model_fixtures(given: Input, names: [Name]) -> List<Fixture> {
  needed = given.tests.filter(test => names.has(test.name)).flat_map(test => test.fixtures)
  given.fixtures.filter(fixture => needed.has(fixture.name)).sorted()
}

pub fn model_shard_ms(given: Input, names: [Name]) -> Int {
  names.sum(name => model_test_ms(given, name))
    + model_fixtures(given, names).sum(fixture => fixture.setup_ms)
}

// The tests that chains join, or a test that's in no chain. Each bundle is sorted by name.
pub fn model_bundles(given: Input) -> List<List<Name>> {
  var bundles: List<List<Name>> = given.tests.map(test => [test.name])
  for chain in given.chains {
    joined =
      bundles.filter(bundle => bundle.any(name => chain.has(name))).flat_map(bundle => bundle)
    bundles.retain(bundle => not bundle.any(name => chain.has(name)))
    if not joined.is_empty() { bundles.push(joined.sorted()) }
  }

  bundles.sorted()
}

data Share { ms: Int, fixtures: List<Fixture> }

fn Share.total_ms(self) -> Int { @ms + @fixtures.sum(fixture => fixture.setup_ms) }

// True if any way to share the suite among the workers takes at most `limit_ms`.
pub fn can_finish_within(limit_ms: Int, given: Input, workers: Size) -> Bool {
  bundles = model_bundles(given).map(names => Share {
    ms: names.sum(name => model_test_ms(given, name)),
    fixtures: model_fixtures(given, names),
  })

  limit_ms >= 0 and can_add(bundles.sorted_by(bundle => -bundle.total_ms()), [], workers, limit_ms)
}

// Tries the first bundle with each busy worker and with one idle one, and then does the rest.
fn can_add(bundles: [Share], busy: [Share], workers: Size, limit_ms: Int) -> Bool {
  bundle = bundles.first() else return true
  for at in 0..min(busy.size + 1, workers) {
    var shares = copy busy
    shares.grow_to(at + 1, Share { ms: 0, fixtures: [] })
    shares[at].ms += bundle.ms
    for fixture in bundle.fixtures { shares[at].fixtures.push_unique(fixture) }
    if shares[at].total_ms() <= limit_ms and can_add(bundles[1..], shares, workers, limit_ms) {
      return true
    }
  }

  false
}
