// These tests run the real main on a simulated machine.
import server/scenarios { CommandResult, run_command, start_command, write_file }
import ./helpers/inputs { SampleInput, seeded, shuffled }
import ./helpers/model { expect_chains_kept }
import ./helpers/printout {
  PrintedAdvice, PrintedPlan, expected_shard, expected_text, printed, printed_plan,
}
import ./helpers/reports { case_xml, write_report }
import ./helpers/workloads { HandCount }
import ./input { Fixture, Input, Name }

const shop: [u8] = embed "../examples/shop.json"

// Installs the command on a simulated machine, with the example suite in the file "shop".
pub fn with_tool(scene: fn()) {
  scenarios.run(main, autostart: false, files: [("shop", shop)], scene)
}

const shop_plan = """
  Shard 1: 14,800 ms, 4 tests
    fixture    5,000 ms  browser
    test       2,500 ms  pages/home
    new test   2,500 ms  pages/search
    test         700 ms  prices/rounding
    test       4,100 ms  prices/tax

  Shard 2: 14,500 ms, 3 tests
    fixture    8,000 ms  database
    test       2,000 ms  orders/create
    test       1,500 ms  orders/cancel
    test       3,000 ms  stock/count

  Predicted build time: 14,800 ms on 2 workers.
  Another worker would help: 3 would take 14,100 ms, which saves 700 ms.

  """

test "prints the plan for a file or for standard input" with scenarios {
  with_tool(() => {
    expect run_command("--workers 2 shop") == CommandResult { stdout: shop_plan }
    expect run_command("-w 2", input: shop.utf8_lossy()) == CommandResult { stdout: shop_plan }
    expect run_command("-w 2 -", input: shop.utf8_lossy()) == CommandResult { stdout: shop_plan }
  })
}

test "says why another worker wouldn't help" with scenarios {
  with_tool(() => {
    expect run_command("-w 5 shop").stdout.ends_with(
      "wouldn't help: \"orders/create\" and the 1 test chained with it take that long on a shard of their own.\n"
    )
    expect run_command("-w 2", input: `{"tests": [{"name": "a"}]}`).stdout
      .ends_with("wouldn't help: the test \"a\" takes that long on a shard of its own.\n")
  })
}

test "a fixture is printed on each shard that pays for it, and an idle shard is printed too"
    with scenarios {
  suite_json = `{"fixtures": [{"name": "database", "setup_ms": 1000}], "tests": [`
    + `{"name": "cancel", "timings_ms": [1500], "fixtures": ["database"]}, `
    + `{"name": "count", "timings_ms": [700], "fixtures": ["database"]}, `
    + `{"name": "create", "timings_ms": [2000], "fixtures": ["database"]}], `
    + `"chains": [["create", "cancel"]]}`
  stdout = """
    Shard 1: 4,500 ms, 2 tests
      fixture   1,000 ms  database
      test      2,000 ms  create
      test      1,500 ms  cancel

    Shard 2: 1,700 ms, 1 test
      fixture   1,000 ms  database
      test        700 ms  count

    Shard 3: 0 ms, 0 tests

    Predicted build time: 4,500 ms on 3 workers.
    Another worker wouldn't help: "create" and the 1 test chained with it take that long on a shard of their own.

    """
  with_tool(() => {
    write_file("suite.json", suite_json)
    expect run_command("--workers 3 suite.json") == CommandResult { stdout }
  })
}

test "an empty suite takes no time, and needs no more workers" with scenarios {
  stdout = """
    Shard 1: 0 ms, 0 tests

    Predicted build time: 0 ms on 1 worker.
    Another worker wouldn't help: no faster plan was found for 2.

    """
  with_tool(() => {
    expect run_command("-w 1", input: `{"tests": []}`) == CommandResult { stdout }
  })
}

test "chains that share a test aren't blamed as if they were one chain" with scenarios {
  suite_json = `{"tests": [{"name": "login"}, {"name": "pay"}, {"name": "search"}], `
    + `"chains": [["login", "pay"], ["login", "search"]]}`
  with_tool(() => {
    expect run_command("-w 2", input: suite_json).stdout.ends_with(
      "wouldn't help: \"login\" and the 2 tests chained with it take that long on a shard of their own.\n"
    )
  })
}

test "--shard prints one worker's tests, in the order to run them" with scenarios {
  with_tool(() => {
    expect run_command("-w 2 --shard 2 shop")
      == CommandResult { stdout: "orders/create\norders/cancel\nstock/count\n" }
    expect run_command("-w 9 --shard 9 shop") == CommandResult {}
  })
}

// One test of 60 s, perhaps one of 30 s, and some quick ones that need a database.
fn lopsided(quick_count: Size, setup_ms: input.Milliseconds, has_lint: Bool) -> Input {
  var tests = List.filled_by(quick_count, at => input.Test {
    name: "t{(at + 1).zero_pad(2)}",
    timings_ms: [100],
    fixtures: ["database"],
  })

  tests.push(input.Test { name: "import", timings_ms: [60_000] })
  if has_lint {
    tests.push(input.Test { name: "lint", timings_ms: [30_000] })
  }

  Input { fixtures: [Fixture { name: "database", setup_ms }], tests }
}

test "every worker gets a test, even if that saves no time" with scenarios {
  with_tool(() => {
    whole = printed_plan(4, lopsided(100, setup_ms: 8000, has_lint: false))
    expect whole.predicted_ms == 60_000
    expect whole.shards.count(shard => shard.tests.is_empty()) == 0

    expect printed("-w 4 --shard 4", lopsided(20, setup_ms: 40_000, has_lint: true)) == "lint\n"
    chained = Input { ..lopsided(4, setup_ms: 40_000, has_lint: true), chains: [["t02", "t01"]] }
    expect printed("-w 4 --shard 4", chained) == "lint\n"
  })
}

test "a chain isn't parted for an idle worker, whose shard comes last" with scenarios {
  suite_json =
    `{"tests": [{"name": "a", "timings_ms": [5000]}, {"name": "b", "timings_ms": [300]}, `
      + `{"name": "c", "timings_ms": [200]}], "chains": [["c", "b"]]}`
  with_tool(() => {
    expect run_command("-w 3 --shard 2", input: suite_json) == CommandResult { stdout: "c\nb\n" }
    expect run_command("-w 3 --shard 3", input: suite_json) == CommandResult {}
  })
}

test "--json prints the plan and the advice" with scenarios {
  suite_json = `{"fixtures": [{"name": "db", "setup_ms": 5}], "tests": [`
    + `{"name": "a", "timings_ms": [7], "fixtures": ["db"]}, {"name": "b"}]}`
  with_tool(() => {
    expect run_command("-w 1 --json", input: suite_json).stdout
      == `{"predicted_ms":19,"another_worker":{"helps":true,"saves_ms":7},"shards":[`
        + `{"shard":1,"predicted_ms":19,"fixtures":[{"name":"db","setup_ms":5}],"tests":[`
        + `{"name":"a","predicted_ms":7,"is_new":false},`
        + `{"name":"b","predicted_ms":7,"is_new":true}]}]}`
        + "\n"
    expect run_command("-w 2 --json", input: suite_json).stdout
      .contains(`"another_worker":{"helps":false,"saves_ms":0,"bottleneck":["a"]}`)
  })
}

test "a test that's timed at 0 ms is printed, added up and used for a guess as 1 ms"
    with scenarios {
  with_tool(() => {
    timed = `{"tests": [{"name": "a", "timings_ms": [0]}, {"name": "b", "timings_ms": [0, 0, 9]}, `
      + `{"name": "c", "timings_ms": [3]}]}`
    expect run_command("-w 2 --json", input: timed).stdout
      == `{"predicted_ms":3,"another_worker":{"helps":false,"saves_ms":0,"bottleneck":["c"]},`
        + `"shards":[{"shard":1,"predicted_ms":3,"fixtures":[],"tests":[`
        + `{"name":"c","predicted_ms":3,"is_new":false}]},`
        + `{"shard":2,"predicted_ms":2,"fixtures":[],"tests":[`
        + `{"name":"a","predicted_ms":1,"is_new":false},`
        + `{"name":"b","predicted_ms":1,"is_new":false}]}]}`
        + "\n"

    with_new = `{"tests": [{"name": "a", "timings_ms": [0]}, {"name": "b", "timings_ms": [6]}, `
      + `{"name": "c"}]}`
    expect run_command("-w 2", input: with_new).stdout == """
      Shard 1: 6 ms, 1 test
        test      6 ms  b

      Shard 2: 5 ms, 2 tests
        test      1 ms  a
        new test  4 ms  c

      Predicted build time: 6 ms on 2 workers.
      Another worker wouldn't help: the test "b" takes that long on a shard of its own.

      """
  })
}

test "a new test's guess comes from its fixtures, and is printed and added up" with scenarios {
  suite_json = `{"fixtures": [{"name": "browser", "setup_ms": 1000}, `
    + `{"name": "database", "setup_ms": 2000}, `
    + `{"name": "seed", "setup_ms": 50}], `
    + `"tests": [{"name": "home", "timings_ms": [4000], "fixtures": ["browser", "database", "database"]}, `
    + `{"name": "login", "timings_ms": [6001], "fixtures": ["browser"]}, `
    + `{"name": "orders", "timings_ms": [300], "fixtures": ["database"]}, `
    + `{"name": "stock", "timings_ms": [500], "fixtures": ["database"]}, `
    + `{"name": "round", "timings_ms": [10]}, `
    + `{"name": "tax", "timings_ms": [20]}, `
    + `{"name": "new/cart", "fixtures": ["database", "browser", "seed"]}, `
    + `{"name": "new/refund", "timings_ms": [], "fixtures": ["database"]}, `
    + `{"name": "new/seeded", "fixtures": ["seed"]}]}`
  expected = `{"predicted_ms":19782,"another_worker":{"helps":true,"saves_ms":7731},`
    + `"shards":[{"shard":1,"predicted_ms":19782,"fixtures":[`
    + `{"name":"browser","setup_ms":1000},`
    + `{"name":"database","setup_ms":2000},`
    + `{"name":"seed","setup_ms":50}],"tests":[`
    + `{"name":"home","predicted_ms":4000,"is_new":false},`
    + `{"name":"login","predicted_ms":6001,"is_new":false},`
    + `{"name":"new/cart","predicted_ms":5001,"is_new":true},`
    + `{"name":"new/refund","predicted_ms":500,"is_new":true},`
    + `{"name":"new/seeded","predicted_ms":400,"is_new":true},`
    + `{"name":"orders","predicted_ms":300,"is_new":false},`
    + `{"name":"round","predicted_ms":10,"is_new":false},`
    + `{"name":"stock","predicted_ms":500,"is_new":false},`
    + `{"name":"tax","predicted_ms":20,"is_new":false}]}]}`
  with_tool(() => {
    expect run_command("-w 1 --json", input: suite_json)
      == CommandResult { stdout: expected + "\n" }
  })
}

test "a free fixture is listed and used for a guess, and an unused one is left out" with scenarios {
  suite_json =
    `{"fixtures": [{"name": "free", "setup_ms": 0}, {"name": "unused", "setup_ms": 9000}], `
      + `"tests": [{"name": "a", "timings_ms": [13, 10], "fixtures": ["free"]}, `
      + `{"name": "b", "timings_ms": [500]}, {"name": "c", "fixtures": ["free"]}], `
      + `"chains": [[], ["c"]]}`
  stdout = `{"predicted_ms":524,"another_worker":{"helps":true,"saves_ms":24},`
    + `"shards":[{"shard":1,"predicted_ms":524,"fixtures":[{"name":"free","setup_ms":0}],"tests":[`
    + `{"name":"a","predicted_ms":12,"is_new":false},`
    + `{"name":"b","predicted_ms":500,"is_new":false},`
    + `{"name":"c","predicted_ms":12,"is_new":true}]}]}`
    + "\n"
  with_tool(() => {
    expect run_command("-w 1 --json", input: suite_json) == CommandResult { stdout }
  })
}

// Each worker asks for its own shard, and has the suite in an order of its own.
fn expect_outputs_agree(given: Input, workers: Int) {
  lists = List.filled_by(workers, at => {
    output = printed("-w {workers} --shard {at + 1}", shuffled(given, u64(at)))
    output.lines().map(line => Name(line))
  })

  expect lists.flat_map(list => list).sorted() == given.tests.map(test => test.name).sorted()
  expect_chains_kept(lists, given)

  whole = printed_plan(workers, given)
  expect whole.shards == List.filled_by(workers, at => expected_shard(at + 1, lists[at], given))
  expect whole.shards.map(shard => -shard.predicted_ms).is_sorted()
  expect whole.predicted_ms == whole.shards[0].predicted_ms
  expect printed("-w {workers}", given) == expected_text(whole)

  saved_ms = max(whole.predicted_ms - printed_plan(workers + 1, given).predicted_ms, 0)
  expect whole.another_worker.saves_ms == saved_ms and whole.another_worker.helps == (saved_ms > 0)
}

test "the workers' lists have each test once, keep the chains and agree with the JSON and the text" (
  sample: SampleInput,
  workers: HandCount,
) with scenarios {
  set_time_limit(120s)
  with_tool(() => expect_outputs_agree(sample.input(), workers))
}

test "the outputs agree on suites that are too large to plan exactly" with scenarios {
  set_time_limit(120s)
  (seed, workers) = each((1, 2), (2, 3), (3, 7))
  with_tool(() => expect_outputs_agree(seeded(u64(seed), 20), workers))
}

fn expect_refusal(suite_json: Str, message: Str) {
  expect run_command("-w 2", input: suite_json)
    == CommandResult { exit_code: 1, stderr: "shard-plan: {message}\n" }
}

test "a mistake in the suite is explained, and no plan is printed" with scenarios {
  with_tool(() => {
    expect_refusal(`{"tests": [{"name": "a"}, {"name": "a"}]}`, `the test "a" is listed twice`)
    expect_refusal(
      `{"tests": [{"name": "a", "fixtures": ["db"]}]}`,
      `the test "a" needs the fixture "db", which isn't listed`,
    )
    expect_refusal(
      `{"tests": [], "fixtures": [{"name": "db", "setup_ms": 1}, {"name": "db", "setup_ms": 2}]}`,
      `the fixture "db" is listed twice`,
    )
    expect_refusal(
      `{"tests": [{"name": "a"}], "fixtures": [{"name": "db", "setup_ms": 9007199254740991}]}`,
      "the tests and fixtures add up to more than 9,007,199,254,740,991 ms",
    )
    expect_refusal(
      `{"tests": [], "chains": [["a"]]}`,
      `a chain has the test "a", which isn't listed`,
    )
    expect_refusal(
      `{"tests": [{"name": "a"}, {"name": "b"}], "chains": [["a", "b"], ["b", "a"]]}`,
      `the chains go in a circle: "a" before "b" before "a"`,
    )
    expect_refusal(
      `{"tests": [{"name": "a"}, {"name": "b"}, {"name": "c"}], `
        + `"chains": [["a", "b", "c"], ["c", "a"]]}`,
      `the chains go in a circle: "a" before "b" before "c" before "a"`,
    )
    expect_refusal(
      `{"tests": [{"name": "a"}, {"name": "b"}], "chain": [["b", "a"]]}`,
      `line 1: chain isn't allowed here. Did you mean chains?`,
    )
    expect_refusal(
      `{"tests": [{"name": ""}]}`,
      `"tests[0].name": must not be empty or contain a control character`,
    )
  })
}

test "a name that some readers take for two lines is refused" with scenarios {
  with_tool(() => {
    expect_refusal(
      `{"tests": [{"name": "caf\u00e9\u00a0\u2027"}, {"name": "a\u2028b"}]}`,
      `"tests[1].name": must not contain a line break`,
    )
    expect_refusal(
      `{"fixtures": [{"name": "data\u0085base", "setup_ms": 5}], "tests": [{"name": "a"}]}`,
      `"fixtures[0].name": must not contain a line break`,
    )
  })
}

test "a wrong command line or a missing file exits with 2" with scenarios {
  with_tool(() => {
    expect run_command("-w 2 x")
      == CommandResult { exit_code: 2, stderr: "shard-plan: \"x\": no such file or folder\n" }
    for options in [
      "",
      "-w 0",
      "-w 1000001",
      "-w two",
      "-w 2 --shard 0",
      "-w 2 --shard 3",
      "-w 2 --shard 1 --json",
    ] {
      expect run_command("shop {options}").exit_code == 2
    }
  })
}

test "a shard beyond the last worker's is refused by the option's name" with scenarios {
  with_tool(() => {
    ran = run_command("-w 2 --shard 3", input: `{"tests": [{"name": "a"}]}`)
    expect ran.exit_code == 2 and ran.stdout == ""
    expect ran.stderr.contains("--shard is more than --workers")
  })
}

test "a damaged suite is planned or refused, with no panic" (position: u16, new_byte: u8?) {
  var source = copy shop
  at = Int(position) % source.size
  if new_byte is some(byte) { source[at] = byte } else { source.truncate(at) }
  options = Options {
    file: none,
    workers: 2,
    shard: none,
    json: false,
    reports: [],
    report_name: none,
    failed_first: false,
  }

  _ = output_for(source, [], options) catch _ { return }
}

test "a reader that goes away ends the tool with 141" with scenarios {
  with_tool(() => {
    process = start_command("-w 2 shop")
    process.close_output()
    expect process.wait_for_exit(1m) == 141
  })
}

// The order on one worker. `failed` has, for each report, the tests that failed in it.
fn order_on_one_worker(
  names: [Name],
  all_chains: List<input.Chain>,
  failed: [List<Name>] = [],
) -> Text {
  var options = "-w 1 --shard 1"
  for at, in_report in failed {
    write_report("runs/{at}.xml", in_report.map(name => case_xml("A", name, "<failure/>")))
  }

  if not failed.is_empty() {
    options.add(` --reports runs --report-name {name} --failed-first`)
  }

  given = Input { tests: names.map(name => input.Test { name }), chains: all_chains }
  ran = run_command(options, input: json.encode(given))
  expect ran.exit_code == 0
  ran.stdout.lines().join(" ")
}

test "--failed-first runs no other test inside a chain" with scenarios {
  with_tool(() => {
    expect order_on_one_worker(["a-wipe", "create", "cancel"], [["create", "cancel"]], [["create"]])
      == "create cancel a-wipe"
  })
}

test "--failed-first ranks a chain by the most failures that one of its tests has" with scenarios {
  logins: List<Name> = ["admin.login", "admin.purge", "guest.login", "guest.view", "about"]
  both: List<input.Chain> = [["admin.login", "admin.purge"], ["guest.login", "guest.view"]]
  with_tool(() => {
    expect order_on_one_worker(logins, both, [["admin.login", "guest.login"]])
      == "admin.login admin.purge guest.login guest.view about"
    expect order_on_one_worker(logins + ["ads", "tax"], both, [
      ["admin.login", "guest.login", "tax"],
      ["admin.purge", "guest.login", "tax", "ads"],
    ]) == "guest.login guest.view tax admin.login admin.purge ads about"
  })
}

test "chains that share a test run one after the other" with scenarios {
  names: List<Name> = ["view", "seed", "purge", "login_guest", "login_admin"]
  both: List<input.Chain> = [["seed", "login_admin", "purge"], ["seed", "login_guest", "view"]]
  with_tool(() => {
    expect order_on_one_worker(names, both) == "seed login_admin purge login_guest view"
    expect order_on_one_worker(names + ["about", "tax"], both, [["view"]])
      == "seed login_admin purge login_guest view about tax"

    tests = names.map(name => input.Test { name, timings_ms: [1000] })
    about = input.Test { name: "about", timings_ms: [500] }
    given = Input { tests: tests + [about], chains: both.reversed() }
    bundle: List<Name> = ["seed", "login_admin", "purge", "login_guest", "view"]
    expect printed_plan(2, given) == PrintedPlan {
      predicted_ms: 5000,
      another_worker: PrintedAdvice { helps: false, saves_ms: 0, bottleneck: bundle },
      shards: [expected_shard(1, bundle, given), expected_shard(2, ["about"], given)],
    }
  })
}

test "where a chain ends or has to wait, the first ready test by name is next" with scenarios {
  with_tool(() => {
    expect order_on_one_worker(
      ["a", "b", "c", "d", "w", "x", "y", "z"],
      [["z", "b", "y", "a"], ["z", "c", "x", "a"], ["b", "d"]],
    ) == "z b d c x y a w"
  })
}
