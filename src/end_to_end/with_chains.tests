// How the command orders chained tests, and what it says of them.
import json
import server/scenarios { CommandResult, run_command }
import /src/helpers/printout { PrintedAdvice, PrintedPlan, expected_shard, printed_plan }
import /src/helpers/reports { case_xml, write_report }
import /src/input { Input, Name }
import /src/main { with_tool }

// The order on one worker. `failed` has, for each report, the tests that failed in it.
fn order_on_one_worker(
  names: [Name],
  all_chains: List<input.Chain>,
  failed: [List<Name>] = [],
) -> Text {
  var options = "-w 1 --shard 1"
  for at, in_report in failed {
    write_report("runs/{at}.xml", in_report.map(name => case_xml("A", name, "<failure/>")))
  }

  if not failed.is_empty() {
    options.add(` --reports runs --report-name {name} --failed-first`)
  }

  given = Input { tests: names.map(name => input.Test { name }), chains: all_chains }
  ran = run_command(options, input: json.encode(given))
  expect ran.exit_code == 0
  ran.stdout.lines().join(" ")
}

test "--failed-first runs no other test inside a chain" with scenarios {
  with_tool(() => {
    expect order_on_one_worker(["a-wipe", "create", "cancel"], [["create", "cancel"]], [["create"]])
      == "create cancel a-wipe"
  })
}

test "--failed-first ranks a chain by the most failures that one of its tests has" with scenarios {
  logins: List<Name> = ["admin.login", "admin.purge", "guest.login", "guest.view", "about"]
  both: List<input.Chain> = [["admin.login", "admin.purge"], ["guest.login", "guest.view"]]
  with_tool(() => {
    expect order_on_one_worker(logins, both, [["admin.login", "guest.login"]])
      == "admin.login admin.purge guest.login guest.view about"
    expect order_on_one_worker(logins + ["ads", "tax"], both, [
      ["admin.login", "guest.login", "tax"],
      ["admin.purge", "guest.login", "tax", "ads"],
    ]) == "guest.login guest.view tax admin.login admin.purge ads about"
  })
}

test "chains that share a test run one after the other" with scenarios {
  names: List<Name> = ["view", "seed", "purge", "login_guest", "login_admin"]
  both: List<input.Chain> = [["seed", "login_admin", "purge"], ["seed", "login_guest", "view"]]
  with_tool(() => {
    expect order_on_one_worker(names, both) == "seed login_admin purge login_guest view"
    expect order_on_one_worker(names + ["about", "tax"], both, [["view"]])
      == "seed login_admin purge login_guest view about tax"

    tests = names.map(name => input.Test { name, timings_ms: [1000] })
    about = input.Test { name: "about", timings_ms: [500] }
    given = Input { tests: tests + [about], chains: both.reversed() }
    bundle: List<Name> = ["seed", "login_admin", "purge", "login_guest", "view"]
    expect printed_plan(2, given) == PrintedPlan {
      predicted_ms: 5000,
      another_worker: PrintedAdvice { helps: false, saves_ms: 0, bottleneck: bundle },
      shards: [expected_shard(1, bundle, given), expected_shard(2, ["about"], given)],
    }
  })
}

test "where a chain ends or has to wait, the first ready test by name is next" with scenarios {
  with_tool(() => {
    expect order_on_one_worker(
      ["a", "b", "c", "d", "w", "x", "y", "z"],
      [["z", "b", "y", "a"], ["z", "c", "x", "a"], ["b", "d"]],
    ) == "z b d c x y a w"
  })
}

test "a chain isn't parted for an idle worker, whose shard comes last" with scenarios {
  suite_json =
    `{"tests": [{"name": "a", "timings_ms": [5000]}, {"name": "b", "timings_ms": [300]}, `
      + `{"name": "c", "timings_ms": [200]}], "chains": [["c", "b"]]}`
  with_tool(() => {
    expect run_command("-w 3 --shard 2", input: suite_json) == CommandResult { stdout: "c\nb\n" }
    expect run_command("-w 3 --shard 3", input: suite_json) == CommandResult {}
  })
}

test "chains that share a test aren't blamed as if they were one chain" with scenarios {
  suite_json = `{"tests": [{"name": "login"}, {"name": "pay"}, {"name": "search"}], `
    + `"chains": [["login", "pay"], ["login", "search"]]}`
  with_tool(() => {
    expect run_command("-w 2", input: suite_json).stdout.ends_with(
      "wouldn't help: \"login\" and the 2 tests chained with it take that long on a shard of their own.\n"
    )
  })
}
