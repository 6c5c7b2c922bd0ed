// These tests run the real main on a simulated machine, to try its input, refusals and exit codes.
// Those in end_to_end/ run it in the same way, to try its plans.
import server/scenarios { CommandResult, run_command, start_command }

const shop: [u8] = embed "../examples/shop.json"

// Installs the command on a simulated machine, with the example suite in the file "shop".
pub fn with_tool(scene: fn()) {
  scenarios.run(main, autostart: false, files: [("shop", shop)], scene)
}

const shop_plan = """
  Shard 1: 14,800 ms, 4 tests
    fixture    5,000 ms  browser
    test       2,500 ms  pages/home
    new test   2,500 ms  pages/search
    test         700 ms  prices/rounding
    test       4,100 ms  prices/tax

  Shard 2: 14,500 ms, 3 tests
    fixture    8,000 ms  database
    test       2,000 ms  orders/create
    test       1,500 ms  orders/cancel
    test       3,000 ms  stock/count

  Predicted build time: 14,800 ms on 2 workers.
  Another worker would help: 3 would take 14,100 ms, which saves 700 ms.

  """

test "prints the plan for a file or for standard input" with scenarios {
  with_tool(() => {
    expect run_command("--workers 2 shop") == CommandResult { stdout: shop_plan }
    expect run_command("-w 2", input: shop.utf8_lossy()) == CommandResult { stdout: shop_plan }
    expect run_command("-w 2 -", input: shop.utf8_lossy()) == CommandResult { stdout: shop_plan }
  })
}

fn expect_refusal(suite_json: Str, message: Str) {
  expect run_command("-w 2", input: suite_json)
    == CommandResult { exit_code: 1, stderr: "shard-plan: {message}\n" }
}

test "a mistake in the suite is explained, and no plan is printed" with scenarios {
  with_tool(() => {
    expect_refusal(`{"tests": [{"name": "a"}, {"name": "a"}]}`, `the test "a" is listed twice`)
    expect_refusal(
      `{"tests": [{"name": "a", "fixtures": ["db"]}]}`,
      `the test "a" needs the fixture "db", which isn't listed`,
    )
    expect_refusal(
      `{"tests": [], "fixtures": [{"name": "db", "setup_ms": 1}, {"name": "db", "setup_ms": 2}]}`,
      `the fixture "db" is listed twice`,
    )
    expect_refusal(
      `{"tests": [{"name": "a"}], "fixtures": [{"name": "db", "setup_ms": 9007199254740991}]}`,
      "the tests and fixtures add up to more than 9,007,199,254,740,991 ms",
    )
    expect_refusal(
      `{"tests": [], "chains": [["a"]]}`,
      `a chain has the test "a", which isn't listed`,
    )
    expect_refusal(
      `{"tests": [{"name": "a"}, {"name": "b"}], "chains": [["a", "b"], ["b", "a"]]}`,
      `the chains go in a circle: "a" before "b" before "a"`,
    )
    expect_refusal(
      `{"tests": [{"name": "a"}, {"name": "b"}, {"name": "c"}], `
        + `"chains": [["a", "b", "c"], ["c", "a"]]}`,
      `the chains go in a circle: "a" before "b" before "c" before "a"`,
    )
    expect_refusal(
      `{"tests": [{"name": "a"}, {"name": "b"}], "chain": [["b", "a"]]}`,
      `line 1: chain isn't allowed here. Did you mean chains?`,
    )
    expect_refusal(
      `{"tests": [{"name": ""}]}`,
      `"tests[0].name": must not be empty or contain a control character`,
    )
  })
}

test "a name that some readers take for two lines is refused" with scenarios {
  with_tool(() => {
    expect_refusal(
      `{"tests": [{"name": "caf\u00e9\u00a0\u2027"}, {"name": "a\u2028b"}]}`,
      `"tests[1].name": must not contain a line break`,
    )
    expect_refusal(
      `{"fixtures": [{"name": "data\u0085base", "setup_ms": 5}], "tests": [{"name": "a"}]}`,
      `"fixtures[0].name": must not contain a line break`,
    )
  })
}

test "a wrong command line or a missing file exits with 2" with scenarios {
  with_tool(() => {
    expect run_command("-w 2 x")
      == CommandResult { exit_code: 2, stderr: "shard-plan: \"x\": no such file or folder\n" }
    for options in [
      "",
      "-w 0",
      "-w 1000001",
      "-w two",
      "-w 2 --shard 0",
      "-w 2 --shard 3",
      "-w 2 --shard 1 --json",
    ] {
      expect run_command("shop {options}").exit_code == 2
    }
  })
}

test "a shard beyond the last worker's is refused by the option's name" with scenarios {
  with_tool(() => {
    ran = run_command("-w 2 --shard 3", input: `{"tests": [{"name": "a"}]}`)
    expect ran.exit_code == 2 and ran.stdout == ""
    expect ran.stderr.contains("--shard is more than --workers")
  })
}

test "a damaged suite is planned or refused, with no panic" (position: u16, new_byte: u8?) {
  var source = copy shop
  at = Int(position) % source.size
  if new_byte is some(byte) { source[at] = byte } else { source.truncate(at) }
  options = Options {
    file: none,
    workers: 2,
    shard: none,
    json: false,
    reports: [],
    report_name: none,
    failed_first: false,
  }

  _ = output_for(source, [], options) catch _ { return }
}

test "a reader that goes away ends the tool with 141" with scenarios {
  with_tool(() => {
    process = start_command("-w 2 shop")
    process.close_output()
    expect process.wait_for_exit(1m) == 141
  })
}
