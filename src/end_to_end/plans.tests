// What the command prints for a suite: as text, as JSON and as one worker's list.
import server/scenarios { CommandResult, run_command, write_file }
import /src/helpers/inputs { SampleInput, seeded, shuffled }
import /src/helpers/model { expect_chains_kept }
import /src/helpers/printout { expected_shard, expected_text, printed, printed_plan }
import /src/helpers/workloads { HandCount }
import /src/input { Fixture, Input, Name }
import /src/main { with_tool }

test "says why another worker wouldn't help" with scenarios {
  with_tool(() => {
    expect run_command("-w 5 shop").stdout.ends_with(
      "wouldn't help: \"orders/create\" and the 1 test chained with it take that long on a shard of their own.\n"
    )
    expect run_command("-w 2", input: `{"tests": [{"name": "a"}]}`).stdout
      .ends_with("wouldn't help: the test \"a\" takes that long on a shard of its own.\n")
  })
}

test "a fixture is printed on each shard that pays for it, and an idle shard is printed too"
    with scenarios {
  suite_json = `{"fixtures": [{"name": "database", "setup_ms": 1000}], "tests": [`
    + `{"name": "cancel", "timings_ms": [1500], "fixtures": ["database"]}, `
    + `{"name": "count", "timings_ms": [700], "fixtures": ["database"]}, `
    + `{"name": "create", "timings_ms": [2000], "fixtures": ["database"]}], `
    + `"chains": [["create", "cancel"]]}`
  stdout = """
    Shard 1: 4,500 ms, 2 tests
      fixture   1,000 ms  database
      test      2,000 ms  create
      test      1,500 ms  cancel

    Shard 2: 1,700 ms, 1 test
      fixture   1,000 ms  database
      test        700 ms  count

    Shard 3: 0 ms, 0 tests

    Predicted build time: 4,500 ms on 3 workers.
    Another worker wouldn't help: "create" and the 1 test chained with it take that long on a shard of their own.

    """
  with_tool(() => {
    write_file("suite.json", suite_json)
    expect run_command("--workers 3 suite.json") == CommandResult { stdout }
  })
}

test "an empty suite takes no time, and needs no more workers" with scenarios {
  stdout = """
    Shard 1: 0 ms, 0 tests

    Predicted build time: 0 ms on 1 worker.
    Another worker wouldn't help: no faster plan was found for 2.

    """
  with_tool(() => {
    expect run_command("-w 1", input: `{"tests": []}`) == CommandResult { stdout }
  })
}

test "--shard prints one worker's tests, in the order to run them" with scenarios {
  with_tool(() => {
    expect run_command("-w 2 --shard 2 shop")
      == CommandResult { stdout: "orders/create\norders/cancel\nstock/count\n" }
    expect run_command("-w 9 --shard 9 shop") == CommandResult {}
  })
}

// One test of 60 s, perhaps one of 30 s, and some quick ones that need a database.
fn lopsided(quick_count: Size, setup_ms: input.Milliseconds, has_lint: Bool) -> Input {
  var tests = List.filled_by(quick_count, at => input.Test {
    name: "t{(at + 1).zero_pad(2)}",
    timings_ms: [100],
    fixtures: ["database"],
  })

  tests.push(input.Test { name: "import", timings_ms: [60_000] })
  if has_lint {
    tests.push(input.Test { name: "lint", timings_ms: [30_000] })
  }

  Input { fixtures: [Fixture { name: "database", setup_ms }], tests }
}

test "every worker gets a test, even if that saves no time" with scenarios {
  with_tool(() => {
    whole = printed_plan(4, lopsided(100, setup_ms: 8000, has_lint: false))
    expect whole.predicted_ms == 60_000
    expect whole.shards.count(shard => shard.tests.is_empty()) == 0

    expect printed("-w 4 --shard 4", lopsided(20, setup_ms: 40_000, has_lint: true)) == "lint\n"
    chained = Input { ..lopsided(4, setup_ms: 40_000, has_lint: true), chains: [["t02", "t01"]] }
    expect printed("-w 4 --shard 4", chained) == "lint\n"
  })
}

test "--json prints the plan and the advice" with scenarios {
  suite_json = `{"fixtures": [{"name": "db", "setup_ms": 5}], "tests": [`
    + `{"name": "a", "timings_ms": [7], "fixtures": ["db"]}, {"name": "b"}]}`
  with_tool(() => {
    expect run_command("-w 1 --json", input: suite_json).stdout
      == `{"predicted_ms":19,"another_worker":{"helps":true,"saves_ms":7},"shards":[`
        + `{"shard":1,"predicted_ms":19,"fixtures":[{"name":"db","setup_ms":5}],"tests":[`
        + `{"name":"a","predicted_ms":7,"is_new":false},`
        + `{"name":"b","predicted_ms":7,"is_new":true}]}]}`
        + "\n"
    expect run_command("-w 2 --json", input: suite_json).stdout
      .contains(`"another_worker":{"helps":false,"saves_ms":0,"bottleneck":["a"]}`)
  })
}

test "a test that's timed at 0 ms is printed, added up and used for a guess as 1 ms"
    with scenarios {
  with_tool(() => {
    timed = `{"tests": [{"name": "a", "timings_ms": [0]}, {"name": "b", "timings_ms": [0, 0, 9]}, `
      + `{"name": "c", "timings_ms": [3]}]}`
    expect run_command("-w 2 --json", input: timed).stdout
      == `{"predicted_ms":3,"another_worker":{"helps":false,"saves_ms":0,"bottleneck":["c"]},`
        + `"shards":[{"shard":1,"predicted_ms":3,"fixtures":[],"tests":[`
        + `{"name":"c","predicted_ms":3,"is_new":false}]},`
        + `{"shard":2,"predicted_ms":2,"fixtures":[],"tests":[`
        + `{"name":"a","predicted_ms":1,"is_new":false},`
        + `{"name":"b","predicted_ms":1,"is_new":false}]}]}`
        + "\n"

    with_new = `{"tests": [{"name": "a", "timings_ms": [0]}, {"name": "b", "timings_ms": [6]}, `
      + `{"name": "c"}]}`
    expect run_command("-w 2", input: with_new).stdout == """
      Shard 1: 6 ms, 1 test
        test      6 ms  b

      Shard 2: 5 ms, 2 tests
        test      1 ms  a
        new test  4 ms  c

      Predicted build time: 6 ms on 2 workers.
      Another worker wouldn't help: the test "b" takes that long on a shard of its own.

      """
  })
}

test "a new test's guess comes from its fixtures, and is printed and added up" with scenarios {
  suite_json = `{"fixtures": [{"name": "browser", "setup_ms": 1000}, `
    + `{"name": "database", "setup_ms": 2000}, `
    + `{"name": "seed", "setup_ms": 50}], `
    + `"tests": [{"name": "home", "timings_ms": [4000], "fixtures": ["browser", "database", "database"]}, `
    + `{"name": "login", "timings_ms": [6001], "fixtures": ["browser"]}, `
    + `{"name": "orders", "timings_ms": [300], "fixtures": ["database"]}, `
    + `{"name": "stock", "timings_ms": [500], "fixtures": ["database"]}, `
    + `{"name": "round", "timings_ms": [10]}, `
    + `{"name": "tax", "timings_ms": [20]}, `
    + `{"name": "new/cart", "fixtures": ["database", "browser", "seed"]}, `
    + `{"name": "new/refund", "timings_ms": [], "fixtures": ["database"]}, `
    + `{"name": "new/seeded", "fixtures": ["seed"]}]}`
  expected = `{"predicted_ms":19782,"another_worker":{"helps":true,"saves_ms":7731},`
    + `"shards":[{"shard":1,"predicted_ms":19782,"fixtures":[`
    + `{"name":"browser","setup_ms":1000},`
    + `{"name":"database","setup_ms":2000},`
    + `{"name":"seed","setup_ms":50}],"tests":[`
    + `{"name":"home","predicted_ms":4000,"is_new":false},`
    + `{"name":"login","predicted_ms":6001,"is_new":false},`
    + `{"name":"new/cart","predicted_ms":5001,"is_new":true},`
    + `{"name":"new/refund","predicted_ms":500,"is_new":true},`
    + `{"name":"new/seeded","predicted_ms":400,"is_new":true},`
    + `{"name":"orders","predicted_ms":300,"is_new":false},`
    + `{"name":"round","predicted_ms":10,"is_new":false},`
    + `{"name":"stock","predicted_ms":500,"is_new":false},`
    + `{"name":"tax","predicted_ms":20,"is_new":false}]}]}`
  with_tool(() => {
    expect run_command("-w 1 --json", input: suite_json)
      == CommandResult { stdout: expected + "\n" }
  })
}

test "a free fixture is listed and used for a guess, and an unused one is left out" with scenarios {
  suite_json =
    `{"fixtures": [{"name": "free", "setup_ms": 0}, {"name": "unused", "setup_ms": 9000}], `
      + `"tests": [{"name": "a", "timings_ms": [13, 10], "fixtures": ["free"]}, `
      + `{"name": "b", "timings_ms": [500]}, {"name": "c", "fixtures": ["free"]}], `
      + `"chains": [[], ["c"]]}`
  stdout = `{"predicted_ms":524,"another_worker":{"helps":true,"saves_ms":24},`
    + `"shards":[{"shard":1,"predicted_ms":524,"fixtures":[{"name":"free","setup_ms":0}],"tests":[`
    + `{"name":"a","predicted_ms":12,"is_new":false},`
    + `{"name":"b","predicted_ms":500,"is_new":false},`
    + `{"name":"c","predicted_ms":12,"is_new":true}]}]}`
    + "\n"
  with_tool(() => {
    expect run_command("-w 1 --json", input: suite_json) == CommandResult { stdout }
  })
}

// Each worker asks for its own shard, and has the suite in an order of its own.
fn expect_outputs_agree(given: Input, workers: Int) {
  lists = List.filled_by(workers, at => {
    output = printed("-w {workers} --shard {at + 1}", shuffled(given, u64(at)))
    output.lines().map(line => Name(line))
  })

  expect lists.flat_map(list => list).sorted() == given.tests.map(test => test.name).sorted()
  expect_chains_kept(lists, given)

  whole = printed_plan(workers, given)
  expect whole.shards == List.filled_by(workers, at => expected_shard(at + 1, lists[at], given))
  expect whole.shards.map(shard => -shard.predicted_ms).is_sorted()
  expect whole.predicted_ms == whole.shards[0].predicted_ms
  expect printed("-w {workers}", given) == expected_text(whole)

  saved_ms = max(whole.predicted_ms - printed_plan(workers + 1, given).predicted_ms, 0)
  expect whole.another_worker.saves_ms == saved_ms and whole.another_worker.helps == (saved_ms > 0)
}

test "the workers' lists have each test once, keep the chains and agree with the JSON and the text" (
  sample: SampleInput,
  workers: HandCount,
) with scenarios {
  set_time_limit(120s)
  with_tool(() => expect_outputs_agree(sample.input(), workers))
}

test "the outputs agree on suites that are too large to plan exactly" with scenarios {
  set_time_limit(120s)
  (seed, workers) = each((1, 2), (2, 3), (3, 7))
  with_tool(() => expect_outputs_agree(seeded(u64(seed), 20), workers))
}
