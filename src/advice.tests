import ./helpers/inputs { SampleInput }
import ./helpers/model { model_bundles, model_shard_ms }
import ./helpers/workloads { HandCount }

fn advice_for(given: Input, workers: Size) -> Advice { advise(given, plan_for(given, workers)) }

fn with_database(timings_ms: [input.Milliseconds]) -> Input {
  Input {
    fixtures: [input.Fixture { name: "database", setup_ms: 100 }],
    tests: List.filled_by(timings_ms.size, at => input.Test {
      name: "test {at}",
      timings_ms: [timings_ms[at]],
      fixtures: ["database"],
    }),
  }
}

test "another worker helps if the tests can be spread, though it pays for the fixture too" {
  expect advice_for(with_database([10, 10, 10]), 2) == :helps(110)
}

test "no worker helps once one test takes the whole time" {
  expect advice_for(with_database([10, 50, 10]), each(2, 3, 9)) == :cannot_help(["test 1"])
}

test "no worker helps once one chain takes the whole time" {
  given = Input { ..with_database([30, 30, 10]), chains: [["test 1", "test 0"]] }
  expect advice_for(given, 2) == :cannot_help(["test 1", "test 0"])
}

test "one more worker may not help where two would" {
  expect advice_for(with_database([10, 10, 10, 10]), 2) == :no_faster_plan_found
}

test "an empty suite needs no more workers" {
  expect advice_for(Input { tests: [] }, 1) == :no_faster_plan_found
}

test "tests are blamed exactly when they take the whole time by themselves" (
  sample: SampleInput,
  workers: HandCount,
) {
  given = sample.input()
  current = plan_for(given, workers)
  culprits =
    model_bundles(given).filter(bundle => model_shard_ms(given, bundle) == current.predicted_ms)
  :cannot_help(blamed) = advise(given, current) else {
    expect culprits.is_empty()
    return
  }

  expect culprits.has(blamed.sorted())
  expect plan_for(given, given.tests.size + 1).predicted_ms == current.predicted_ms

  // The text for people names the first of these.
  expect given.chains.all(chain => chain.starts_with(blamed.filter(name => chain.has(name))))
}
