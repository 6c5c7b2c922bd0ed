import random
import ./chains
import ./helpers/inputs { SampleInput, seeded, shuffled }
import ./helpers/model {
  can_finish_within, expect_chains_kept, model_bundles, model_fixtures, model_shard_ms,
  model_test_ms,
}
import ./helpers/workloads { HandCount }

fn Shard.names(self) -> List<Name> { @tests.map(test => test.name) }

test "a plan has every test once, its chains in order, and the right times" (
  sample: SampleInput,
  workers: HandCount,
) {
  given = sample.input()
  plan = plan_for(given, workers)
  expect plan.shards.size == workers
  expect plan.shards.flat_map(shard => shard.names()).sorted()
    == given.tests.map(test => test.name).sorted()
  expect_chains_kept(plan.shards.map(shard => shard.names()), given)

  for shard in plan.shards {
    expect shard.tests.all(test => test.ms == model_test_ms(given, test.name))
    expect shard.fixtures == model_fixtures(given, shard.names())
    expect shard.predicted_ms == model_shard_ms(given, shard.names())
    expect shard.predicted_ms <= plan.predicted_ms
  }

  expect plan.shards[0].predicted_ms == plan.predicted_ms
}

test "shuffling the input doesn't change the plan" (
  sample: SampleInput,
  workers: HandCount,
  seed: u64,
) {
  expect plan_for(shuffled(sample.input(), seed), workers) == plan_for(sample.input(), workers)
}

test "an empty suite has an empty shard for each worker" {
  empty = Shard { tests: [], fixtures: [], predicted_ms: 0 }
  expect plan_for(Input { tests: [] }, 2)
    == Plan { shards: [empty, empty], predicted_ms: 0, bottleneck: none }
}

test "tests that are timed at 0 ms are spread over the workers" {
  tests = List.filled_by(1000, at => input.Test { name: "{at}", timings_ms: [0] })
  expect plan_for(Input { tests }, 4).shards.map(shard => (shard.tests.size, shard.predicted_ms))
    == List.filled(4, (250, 250))
}

test "the longest suite that's allowed can be planned" {
  count = each(3, 40)
  ms = input.max_ms / (count + 1)
  tests =
    List.filled_by(count, at => input.Test { name: "{at}", timings_ms: [ms], fixtures: ["f"] })
  plan = plan_for(Input { fixtures: [Fixture { name: "f", setup_ms: ms }], tests }, 2)
  expect plan.predicted_ms == (count.ceil_div(2) + 1) * ms
}

// With so few names, repeats, unknown names and circles are all common.
type Letter = a | b | c
data RoughTest { name: Letter, fixture: Letter? }
data RoughInput { fixtures: [Letter?; 3], tests: [RoughTest?; 3], chains: [[Letter?; 3]; 2] }

fn names_of(letters: [Letter?]) -> List<Name> {
  letters.filter_map(each => each.map(letter => Name(letter.name)))
}

fn RoughInput.input(self) -> Input {
  Input {
    fixtures: names_of(@fixtures).map(name => Fixture { name, setup_ms: 1 }),
    tests: @tests
      .filter_map(each => each)
      .map(test => input.Test { name: Name(test.name.name), fixtures: names_of([test.fixture]) }),
    chains: @chains.map(chain => names_of(chain)),
  }
}

fn can_be_run(given: Input) -> Bool {
  tests = given.tests.map(test => test.name)
  fixtures = given.fixtures.map(fixture => fixture.name)
  Set.of(tests).size == tests.size
    and Set.of(fixtures).size == fixtures.size
    and given.tests.all(test => test.fixtures.all(name => fixtures.has(name)))
    and ["abc", "acb", "bac", "bca", "cab", "cba"].any(order => given.chains.all(chain => {
      chain
        == tests.sorted_by(name => order.find(name[0]) else never).filter(name => chain.has(name))
    }))
}

test "a suite gets a plan exactly when its tests can be run in some order" (rough: RoughInput) {
  given = rough.input()
  if can_be_run(given) {
    expect plan_for(given, 2) succeeds
  } else {
    expect plan_for(given, 2) fails
  }
}

test "overlapping chains get a plan, unless they contradict each other" {
  choices: List<Chain> = [
    ["a", "b"],
    ["b", "a"],
    ["b", "c"],
    ["c", "a"],
    ["a", "c"],
    ["c", "c"],
    ["a", "b", "c"],
  ]
  tests = names_of([:a, :b, :c]).map(name => input.Test { name })
  given = Input { tests, chains: [each(choices), each(choices), each(choices)] }
  if can_be_run(given) {
    expect plan_for(given, 2) succeeds
  } else {
    expect plan_for(given, 2) fails chains.Problem.circle(_)
  }
}

test "a shard runs its tests by name, with chained ones as a bundle at the first of their names" (
  sample: SampleInput,
  workers: HandCount,
) {
  given = sample.input()
  bundles = model_bundles(given)
  for shard in plan_for(given, workers).shards {
    bundle_names =
      shard.names().map(name => (bundles.first_where(bundle => bundle.has(name)) else never)[0])
    expect bundle_names.is_sorted()
  }
}

fn comes_just_before(name: Name, all_chains: [Chain]) -> List<Name> {
  all_chains.filter_map(chain => chain.get((try chain.find(name)) - 1))
}

// README.md's rule, a test at a time. `bundle` is sorted by name.
fn model_bundle_order(bundle: [Name], all_chains: [Chain]) -> List<Name> {
  var ran = List<Name>()
  while ran.size < bundle.size {
    ready = bundle.filter(name => {
      not ran.has(name) and comes_just_before(name, all_chains).all(earlier => ran.has(earlier))
    })

    following = ready.filter(name => {
      ran.last() is some(last) and comes_just_before(name, all_chains).has(last)
    })

    ran.push(if following.is_empty() { ready[0] } else { following[0] })
  }

  ran
}

test "each bundle runs in the order of a plain model" (seed: u64) {
  var rng = random.new(seed), names = List.filled_by(12, at => Name("{at}"))
  rng.shuffle(edit names)
  all_chains: List<Chain> = List.filled_by(rng.below(8), _ => names.filter(_ => rng.below(4) == 0))
  given = Input { tests: names.map(name => input.Test { name }), chains: all_chains }
  expect plan_for(given, 1).shards[0].names()
    == model_bundles(given).flat_map(bundle => model_bundle_order(bundle, all_chains))
}

test "a chain of one test or of none, or a fixture that's listed again, changes no shard" (
  sample: SampleInput,
  workers: HandCount,
) {
  given = sample.input()
  var padded = copy given
  padded.chains.push([])
  for edit test in padded.tests { test.fixtures = test.fixtures + test.fixtures }
  for test in given.tests { padded.chains.push([test.name]) }

  expect plan_for(padded, workers).shards.map(shard => (shard.names(), shard.predicted_ms))
    == plan_for(given, workers).shards.map(shard => (shard.names(), shard.predicted_ms))
}

type UpTo24 = Size where 1 <= it <= 24

// Beside a test that's far longer than the rest, there's no time to gain by spreading those.
test "as many workers get tests as there are tests or chains for, and idle ones come last" (
  seed: u64,
  bundles: UpTo24,
  workers: UpTo24,
) {
  set_time_limit(120s)
  var given = seeded(seed, bundles)
  if each(false, true) { given.tests[0].timings_ms = [1_000_000] }

  shards = plan_for(given, workers).shards
  expect shards.map(shard => shard.tests.is_empty()) == List.filled_by(workers, at => at >= bundles)
  expect shards.map(shard => -shard.predicted_ms).is_sorted()
}

test "an idle worker takes half of the slowest shard that can be parted" {
  var tests = List.filled_by(100, at => input.Test {
    name: "{at}",
    timings_ms: [100],
    fixtures: ["database"],
  })

  tests.push(input.Test { name: "long", timings_ms: [60_000] })
  given = Input { fixtures: [Fixture { name: "database", setup_ms: 8000 }], tests }
  expect plan_for(given, 5).shards.map(shard => shard.tests.size) == [1, 25, 25, 25, 25]
}

fn expect_fastest(given: Input, workers: Size) {
  plan_ms = plan_for(given, workers).predicted_ms
  expect can_finish_within(plan_ms, given, workers)
  expect not can_finish_within(plan_ms - 1, given, workers)
}

// The 14 is README.md's promise, so it isn't taken from the code.
type UpTo14 = Size where 1 <= it <= 14

test "no plan is faster, up to 14 tests or chains" (seed: u64, bundles: UpTo14, workers: UpTo14) {
  set_time_limit(120s)
  expect_fastest(seeded(seed, bundles), workers)
}

// The search for larger suites finds the fastest plan of most that are this small, but of only
// three of these.
test "no plan is faster with exactly 14" {
  set_time_limit(120s)
  for (seed, workers) in [(16, 3), (20, 3), (29, 2), (32, 2), (46, 4), (51, 6), (73, 4), (84, 4)] {
    expect_fastest(seeded(u64(seed), 14), workers)
  }
}

// A package has 300 s of tests and ten fixtures of its own, which take 200 s. Half of all the tests
// need the database too, and half the browser.
fn eight_packages() -> Input {
  common = [
    Fixture { name: "database", setup_ms: 30_000 },
    Fixture { name: "browser", setup_ms: 15_000 },
  ]

  var given = Input { fixtures: copy common[..], tests: [] }, rng = random.new(1)
  for package in 0..8 {
    own = List.filled_by(10, at => Fixture { name: "{package}/{at}", setup_ms: 11_000 + at * 2000 })
    given.fixtures.extend(own)
    for at in 0..100 {
      needed = List.filled_by(2, _ => own[rng.below(10)]) + common.filter(_ => rng.below(2) == 0)
      given.tests.push(input.Test {
        name: "{package}/{at}",
        timings_ms: [3000],
        fixtures: needed.map(fixture => fixture.name),
      })
    }
  }

  given
}

test "packages that share a database are planned no slower than with a worker for each" {
  set_time_limit(120s)
  expect plan_for(eight_packages(), 8).predicted_ms <= 545_000
}

fn rescaled(given: Input, scale: fn(Int) -> Int) -> Input {
  Input {
    fixtures: given.fixtures.map(fixture => Fixture {
      ..fixture,
      setup_ms: scale(fixture.setup_ms),
    }),
    tests: given.tests.map(test => input.Test {
      ..test,
      timings_ms: [scale(model_test_ms(given, test.name))],
    }),
    chains: given.chains,
  }
}

// The claims say nothing of a panic, and the search does arithmetic of its own.
test "uneven times can be planned if they're tiny, or add up to nearly the limit" {
  set_time_limit(120s)
  usual = seeded(u64(each(0..3)), each(7, 16))
  serial_ms = usual.tests.sum(test => model_test_ms(usual, test.name))
    + usual.fixtures.sum(fixture => fixture.setup_ms)
  for given in [
    rescaled(usual, _ => 0),
    rescaled(usual, ms => ms % 2),
    rescaled(usual, ms => ms * (input.max_ms / serial_ms)),
  ] {
    slowest = plan_for(given, 5).shards[0]
    expect slowest.predicted_ms == model_shard_ms(given, slowest.names())
  }
}
