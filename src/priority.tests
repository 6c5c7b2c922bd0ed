import random
import ./helpers/inputs { SampleInput }
import ./helpers/model { expect_chains_kept, model_bundles }
import ./helpers/workloads { HandCount }
import ./input { Input }

fn letters(word: Str) -> List<Name> { word.char_list().map(letter => Name("{letter}")) }

// The order of the tests a to e on one worker. `failed` has a test's letter for each failure.
fn order_of(chains: [Str], failed: Str) -> Text {
  given = Input {
    tests: letters("abcde").map(name => input.Test { name }),
    chains: chains.map(chain => letters(chain)),
  }

  var failures: Failures = Map()
  for name in letters(failed) { failures.increment(name) }
  ordered = failed_first(plan.plan_for(given, 1), given.chains, failures)
  ordered.shards[0].tests.map(test => Text(test.name)).join("")
}

test "the most failures come first, and ties and the rest keep their order" {
  expect order_of([], failed: "ebdd") == "dbeac"
  expect order_of(["ea"], failed: "") == "eabcd"
  expect order_of(["ea"], failed: "abcde") == "eabcd"
}

test "a failed test brings along the tests that it waits for" {
  expect order_of(["edc"], failed: "c") == "edcab"
  expect order_of(["edc"], failed: "cccbbe") == "edcba"
  expect order_of(["ed", "dc", "eb"], failed: "c") == "ebdca"
}

test "a failed test brings along the rest of its bundle, which keeps its order" {
  expect order_of(["bcd"], failed: "be") == "bcdea"
  expect order_of(["bcd"], failed: "ce") == "bcdea"
  expect order_of(["ac", "bc"], failed: "b") == "abcde"
}

test "a bundle's failures aren't added up" { expect order_of(["bcd"], failed: "bcdee") == "ebcda" }

// Takes the bundles that have a test with 3 failures, then those that have one with 2, and so on.
fn model_order(tests: [Test], given: Input, failures: Failures) -> List<Test> {
  bundles = model_bundles(given)
  var ordered = List<Test>()
  for count in [3, 2, 1, 0] {
    for test in tests {
      bundle = bundles.first_where(each => each.has(test.name)) else never
      if bundle.any(name => (failures.get(name) else 0) == count) { ordered.push_unique(test) }
    }
  }

  ordered
}

test "only the order changes, to that of a plain model, and the chains are kept" (
  sample: SampleInput,
  workers: HandCount,
  seed: u64,
) {
  given = sample.input()
  var failures: Failures = Map(), rng = random.new(seed)
  for test in given.tests {
    if rng.below(2) == 0 { failures[test.name] = 1 + rng.below(3) }
  }

  var expected = plan.plan_for(given, workers)
  ordered = failed_first(expected, given.chains, failures)
  for edit shard in expected.shards { shard.tests = model_order(shard.tests, given, failures) }

  expect ordered == expected
  expect_chains_kept(ordered.shards.map(shard => shard.tests.map(test => test.name)), given)
}
