import random
import ./samples { HandCount, Short }

type Position = Int where 0 <= it < 20
data SampleTest { timings_ms: List<Short>, fixtures: List<Position> }

// The chains all follow `order`, so they overlap but never contradict each other.
data SampleInput {
  setup_ms: [Short; 3],
  tests: List<SampleTest>,
  chains: List<List<Position>>,
  order: u64,
}

fn SampleInput.input(self) -> Input {
  tests = @tests.first_items(20)
  var names = List.filled_by(tests.size, at => Name("test {at}"))
  var rng = random.new(@order)
  rng.shuffle(edit names)

  Input {
    fixtures: List.filled_by(3, at => Fixture { name: "fixture {at}", setup_ms: @setup_ms[at] }),
    tests: List.filled_by(tests.size, at => input.Test {
      name: names[at],
      timings_ms: tests[at].timings_ms.map(ms => input.Milliseconds(ms)),
      fixtures: tests[at].fixtures.first_items(3).map(number => Name("fixture {number % 3}")),
    }),
    chains: @chains.first_items(3).map(chain => {
      Set.of(chain.first_items(4)).keys().sorted().filter_map(at => names.get(at))
    }),
  }
}

fn shuffled(take given: Input, seed: u64) -> Input {
  var rng = random.new(seed)
  rng.shuffle(edit given.fixtures)
  rng.shuffle(edit given.tests)
  rng.shuffle(edit given.chains)
  for edit test in given.tests {
    rng.shuffle(edit test.timings_ms)
    rng.shuffle(edit test.fixtures)
  }

  given
}

fn Shard.names(self) -> List<Name> { @tests.map(test => test.name) }

test "a plan has every test once, its chains in order, and the right times" (
  sample: SampleInput,
  workers: HandCount,
) {
  given = sample.input()
  plan = plan_for(given, workers)
  expect plan.shards.size == workers
  expect plan.shards.flat_map(shard => shard.names()).sorted()
    == given.tests.map(test => test.name).sorted()

  for chain in given.chains {
    expect plan.shards.any(shard => shard.names().filter(name => chain.has(name)) == chain)
  }

  for shard in plan.shards {
    needed =
      given.tests.filter(test => shard.names().has(test.name)).flat_map(test => test.fixtures)
    setup_ms = given.fixtures.filter(each => needed.has(each.name)).sum(each => each.setup_ms)
    expect shard.predicted_ms == shard.tests.sum(test => test.ms) + setup_ms
    expect shard.predicted_ms <= plan.predicted_ms
  }

  expect plan.shards[0].predicted_ms == plan.predicted_ms
}

test "shuffling the input doesn't change the plan" (
  sample: SampleInput,
  workers: HandCount,
  seed: u64,
) {
  expect plan_for(shuffled(sample.input(), seed), workers) == plan_for(sample.input(), workers)
}

test "an empty suite has an empty shard for each worker" {
  empty = Shard { tests: [], fixtures: [], predicted_ms: 0 }
  expect plan_for(Input { tests: [] }, 2)
    == Plan { shards: [empty, empty], predicted_ms: 0, bottleneck: none }
}

test "the longest suite that's allowed can be planned" {
  count = each(3, 40)
  ms = input.max_ms / (count + 1)
  tests =
    List.filled_by(count, at => input.Test { name: "{at}", timings_ms: [ms], fixtures: ["f"] })
  plan = plan_for(Input { fixtures: [Fixture { name: "f", setup_ms: ms }], tests }, 2)
  expect plan.predicted_ms == (count.ceil_div(2) + 1) * ms
}
