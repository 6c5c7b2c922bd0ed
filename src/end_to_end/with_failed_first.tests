// Which tests --failed-first moves, and how far.
import server/scenarios { CommandResult, run_command, write_file }
import /src/helpers/reports { case_xml, write_report }
import /src/main { with_tool }

test "--failed-first starts each shard with its failed tests" with scenarios {
  with_tool(() => {
    write_report("last.xml", [
      case_xml("Orders", "cancel"),
      case_xml("Orders", "refund", `<failure message="no">x</failure>`, seconds: "30"),
      case_xml("Prices", "round", seconds: "3"),
      case_xml("Prices", "tax", "<error/>", seconds: "0.1"),
    ])
    suite_json = `{"fixtures": [{"name": "database", "setup_ms": 8000}], "tests": [`
      + `{"name": "Orders.cancel", "fixtures": ["database"]}, `
      + `{"name": "Orders.refund", "timings_ms": [2000], "fixtures": ["database"]}, `
      + `{"name": "Prices.round"}, {"name": "Prices.tax", "timings_ms": [4000]}]}`
    stdout = """
      Shard 1: 11,000 ms, 2 tests
        fixture    8,000 ms  database
        test       2,000 ms  Orders.refund
        test       1,000 ms  Orders.cancel

      Shard 2: 7,000 ms, 2 tests
        test       4,000 ms  Prices.tax
        test       3,000 ms  Prices.round

      Predicted build time: 11,000 ms on 2 workers.
      Another worker would help: 3 would take 10,000 ms, which saves 1,000 ms.

      """
    expect run_command("-w 2 --reports last.xml --failed-first", input: suite_json)
      == CommandResult {
        stdout,
        stderr: "shard-plan: reports: 1, cases: 4, unmatched: 0, new tests: 0\n",
      }
  })
}

test "the most failures come first, but only with --failed-first" with scenarios {
  with_tool(() => {
    write_report("runs/1.xml", [
      case_xml("A", "a"),
      case_xml("A", "b", "<failure/>"),
      case_xml("A", "c"),
      case_xml("A", "d", "<error/>"),
      case_xml("A", "e"),
      case_xml("A", "f", "<failure/>"),
    ])
    write_report("runs/2.xml", [
      case_xml("A", "a"),
      case_xml("A", "b", seconds: "9"),
      case_xml("A", "c"),
      case_xml("A", "d", "<failure/>"),
      case_xml("A", "e", "<failure/>"),
      case_xml("A", "f"),
    ])
    write_report("runs/3.xml", [case_xml("A", "d", "<failure/>"), case_xml("A", "f", "<error/>")])
    suite_json = `{"tests": [{"name": "A.f"}, {"name": "A.e"}, {"name": "A.d"}, {"name": "A.c"}, `
      + `{"name": "A.b"}, {"name": "A.a"}]}`
    stderr = "shard-plan: reports: 3, cases: 14, unmatched: 0, new tests: 1\n"
    expect run_command("-w 1 --shard 1 --reports runs --failed-first", input: suite_json)
      == CommandResult { stdout: "A.d\nA.f\nA.b\nA.e\nA.a\nA.c\n", stderr }
    expect run_command("-w 1 --shard 1 --reports runs", input: suite_json)
      == CommandResult { stdout: "A.a\nA.b\nA.c\nA.d\nA.e\nA.f\n", stderr }
  })
}

test "several failed cases in a report, or copies of it, are one failure" with scenarios {
  with_tool(() => {
    for path in ["runs/1.xml", "runs/copy.xml"] {
      write_report(path, [
        case_xml("A", "x"),
        case_xml("B", "x", "<failure/>"),
        case_xml("B", "y", "<failure/>"),
        case_xml("B", "z", "<error/>"),
      ])
    }

    write_report("runs/2.xml", [case_xml("C", "x", "<failure/>"), case_xml("C", "y")])
    write_report("runs/3.xml", [case_xml("C", "x"), case_xml("C", "y", "<failure/>")])
    options = `-w 1 --shard 1 --reports runs --reports runs/1.xml --report-name {classname}`
    suite_json = `{"tests": [{"name": "A"}, {"name": "B"}, {"name": "C"}]}`
    expect run_command("{options} --failed-first", input: suite_json) == CommandResult {
      stdout: "C\nB\nA\n",
      stderr: "shard-plan: reports: 3, cases: 8, unmatched: 0, new tests: 2\n",
    }
  })
}

test "a failure counts even if it's skipped or untimed, and its test is still new" with scenarios {
  with_tool(() => {
    write_report("last.xml", [
      case_xml("A", "a"),
      `<testcase classname="A" name="b"><skipped/></testcase>`,
      case_xml("A", "c", "<flakyFailure/>"),
      `<testcase classname="A" name="d"><error/></testcase>`,
      case_xml("A", "e", "<skipped/><failure/>", seconds: "5"),
      case_xml("Gone", "old", "<failure/>"),
    ])
    suite_json = `{"tests": [{"name": "A.a"}, {"name": "A.b"}, {"name": "A.c"}, {"name": "A.d"}, `
      + `{"name": "A.e"}]}`
    stdout = `{"predicted_ms":5000,"another_worker":{"helps":true,"saves_ms":2000},`
      + `"shards":[{"shard":1,"predicted_ms":5000,"fixtures":[],"tests":[`
      + `{"name":"A.d","predicted_ms":1000,"is_new":true},`
      + `{"name":"A.e","predicted_ms":1000,"is_new":true},`
      + `{"name":"A.a","predicted_ms":1000,"is_new":false},`
      + `{"name":"A.b","predicted_ms":1000,"is_new":true},`
      + `{"name":"A.c","predicted_ms":1000,"is_new":false}]}]}`
      + "\n"
    expect run_command("-w 1 --json --reports last.xml --failed-first", input: suite_json)
      == CommandResult {
        stdout,
        stderr: "shard-plan: reports: 1, cases: 6, unmatched: 1, new tests: 3\n",
      }
  })
}

test "a runner's own marks and prefixed elements aren't skips or failures" with scenarios {
  with_tool(() => {
    write_file(
      "r.xml",
      `<?xml version="1.0"?><!DOCTYPE testsuite><testsuite xmlns="urn:a" xmlns:x="urn:b">`
        + `<testcase name="--quick" status="notrun" time="0"/>`
        + `<testcase name="b" time="2"><x:failure/></testcase>`
        + `<testcase name="c" time="0.3"><flakyFailure/></testcase>`
        + `<testcase name="d" time="9"><failure/></testcase></testsuite>`,
    )
    suite_json = `{"tests": [{"name": "d", "timings_ms": [40]}, {"name": "c"}, {"name": "b"}, `
      + `{"name": "--quick"}]}`
    stdout = `{"predicted_ms":2341,"another_worker":{"helps":true,"saves_ms":341},`
      + `"shards":[{"shard":1,"predicted_ms":2341,"fixtures":[],"tests":[`
      + `{"name":"d","predicted_ms":40,"is_new":false},`
      + `{"name":"--quick","predicted_ms":1,"is_new":false},`
      + `{"name":"b","predicted_ms":2000,"is_new":false},`
      + `{"name":"c","predicted_ms":300,"is_new":false}]}]}`
      + "\n"
    options = `-w 1 --json --reports r.xml --report-name {name} --failed-first`
    expect run_command(options, input: suite_json) == CommandResult {
      stdout,
      stderr: "shard-plan: reports: 1, cases: 4, unmatched: 0, new tests: 0\n",
    }
  })
}

test "--failed-first keeps the chains in order, and the advice that names them" with scenarios {
  with_tool(() => {
    write_report("1.xml", [case_xml("A", "b", "<error/>"), case_xml("A", "c", "<error/>")])
    write_report("2.xml", [case_xml("A", "b", "<error/>")])
    suite_json = `{"tests": [{"name": "A.a"}, {"name": "A.b"}, {"name": "A.c"}], `
      + `"chains": [["A.a", "A.c"], ["A.b", "A.c"]]}`
    options = "-w 2 --reports 1.xml --reports 2.xml --failed-first"
    expect run_command("{options} --shard 1", input: suite_json).stdout == "A.a\nA.b\nA.c\n"
    expect run_command("{options} --json", input: suite_json).stdout
      .contains(`"bottleneck":["A.a","A.b","A.c"]`)
  })
}

test "--failed-first needs --reports, though its folder may have none" with scenarios {
  with_tool(() => {
    write_file("runs/log.txt", "first build\n")
    suite_json = `{"tests": [{"name": "A.b"}, {"name": "A.a"}]}`
    expect run_command("-w 1 --shard 1 --reports runs --failed-first", input: suite_json)
      == CommandResult {
        stdout: "A.a\nA.b\n",
        stderr: "shard-plan: reports: 0, cases: 0, unmatched: 0, new tests: 2\n",
      }

    ran = run_command("-w 1 --failed-first", input: suite_json)
    expect ran.exit_code == 2 and ran.stdout == ""
    expect ran.stderr.contains("--failed-first needs --reports")
  })
}
