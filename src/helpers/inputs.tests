// Generated suites, as a user would give them.
import random
import /src/input { Fixture, Input, Name }
import ./workloads { Short }

pub type Position = Int where 0 <= it < 20
pub data SampleTest { timings_ms: List<Short>, fixtures: List<Position> }

// The chains all follow `order`, so they overlap but never contradict each other.
pub data SampleInput {
  setup_ms: [Short; 3],
  tests: List<SampleTest>,
  chains: List<List<Position>>,
  order: u64,
}

pub fn SampleInput.input(self) -> Input {
  tests = @tests.first_items(20)
  var names = List.filled_by(tests.size, at => awkward_name(at))
  var rng = random.new(@order)
  rng.shuffle(edit names)

  Input {
    fixtures: List.filled_by(3, at => Fixture { name: "fixture {at}", setup_ms: @setup_ms[at] }),
    tests: List.filled_by(tests.size, at => input.Test {
      name: names[at],
      timings_ms: tests[at].timings_ms.map(ms => input.Milliseconds(ms)),
      fixtures: tests[at].fixtures.first_items(3).map(number => Name("fixture {number % 3}")),
    }),
    chains: @chains.first_items(3).map(chain => {
      Set.of(chain.first_items(4)).keys().sorted().filter_map(at => names.get(at))
    }),
  }
}

// Some of these would be spoiled by trimming, quoting or splitting at spaces.
fn awkward_name(number: Int) -> Name {
  match number % 4 {
    0 => "test {number}"
    1 => " {number}  ms "
    2 => "\"é\\n{number}"
    else => "--{number}"
  }
}

// A suite with exactly `bundle_count` bundles. Drawn lists are seldom this long.
pub fn seeded(seed: u64, bundle_count: Size) -> Input {
  var rng = random.new(seed)
  longest_ms = 10.pow(1 + rng.below(4))
  fixtures = List.filled_by(rng.below(6), at => Fixture {
    name: "fixture {at}",
    setup_ms: rng.below(longest_ms),
  })

  var given = Input { fixtures, tests: [] }
  for _ in 0..bundle_count {
    var chain = List<Name>()
    for _ in 0..max(rng.below(6) - 2, 1) {
      name = awkward_name(given.tests.size)
      chain.push(name)
      given.tests.push(input.Test {
        name,
        timings_ms: List.filled_by(rng.below(4), _ => input.Milliseconds(rng.below(longest_ms))),
        fixtures: fixtures.filter(_ => rng.below(3) == 0).map(fixture => fixture.name),
      })
    }

    rng.shuffle(edit chain)
    if chain.size > 1 { given.chains.push(chain) }
  }

  given
}

pub fn shuffled(take given: Input, seed: u64) -> Input {
  var rng = random.new(seed)
  rng.shuffle(edit given.fixtures)
  rng.shuffle(edit given.tests)
  rng.shuffle(edit given.chains)
  for edit test in given.tests {
    rng.shuffle(edit test.timings_ms)
    rng.shuffle(edit test.fixtures)
  }

  given
}
