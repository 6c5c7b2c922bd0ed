// How the command finds and reads reports, and the timings that it takes from them.
import server/scenarios { CommandResult, run_command, write_file }
import /src/helpers/reports { case_xml, write_report }
import /src/main { with_tool }

test "a report's times are planned with, and its cases are counted on standard error"
    with scenarios {
  with_tool(() => {
    write_file(
      "last.junit",
      """
        <?xml version="1.0" encoding="UTF-8"?>
        <testsuites><testsuite name="shop" time="99"><properties><property name="a" value="b"/></properties><testcase classname="Orders" name="create" time="12"><system-out><![CDATA[<failure/><testcase name="x"/>]]></system-out></testcase><testsuite><testcase classname="Prices" name="a &lt; b" time="0.5005"/><testcase classname="Prices" name="zero" time="5.8e-05"/></testsuite><testcase classname="Gone" name="old" time="40"/></testsuite></testsuites>

        """,
    )
    suite_json = `{"tests": [{"name": "Orders.create"}, {"name": "Prices.a < b"}, `
      + `{"name": "Prices.zero"}, {"name": "Prices.fresh"}]}`
    stdout = """
      Shard 1: 12,000 ms, 1 test
        test      12,000 ms  Orders.create

      Shard 2: 1,003 ms, 3 tests
        test         501 ms  Prices.a < b
        new test     501 ms  Prices.fresh
        test           1 ms  Prices.zero

      Predicted build time: 12,000 ms on 2 workers.
      Another worker wouldn't help: the test "Orders.create" takes that long on a shard of its own.

      """
    expect run_command("-w 2 --reports last.junit", input: suite_json) == CommandResult {
      stdout,
      stderr: "shard-plan: reports: 1, cases: 4, unmatched: 1, new tests: 1\n",
    }
  })
}

test "a folder's reports are found at any depth, and copies count once" with scenarios {
  with_tool(() => {
    first = [case_xml("A", "a", seconds: "9"), case_xml("A", "b", seconds: "0.1")]
    second = [case_xml("A", "a", seconds: "2"), case_xml("A", "b", seconds: "0.201")]
    write_report("runs/1/r.xml", first)
    write_report("runs/2/deep/r.xml", second)
    write_report("runs/copy.xml", first)
    write_file("runs/log.txt", "<not xml")
    suite_json = `{"tests": [{"name": "A.a", "timings_ms": [1000]}, {"name": "A.b"}]}`
    stdout = `{"predicted_ms":2151,"another_worker":{"helps":true,"saves_ms":151},`
      + `"shards":[{"shard":1,"predicted_ms":2151,"fixtures":[],"tests":[`
      + `{"name":"A.a","predicted_ms":2000,"is_new":false},`
      + `{"name":"A.b","predicted_ms":151,"is_new":false}]}]}`
      + "\n"
    expect run_command("-w 1 --json --reports runs --reports runs/1/r.xml", input: suite_json)
      == CommandResult {
        stdout,
        stderr: "shard-plan: reports: 2, cases: 4, unmatched: 0, new tests: 0\n",
      }
  })
}

test "a pattern can give a whole file the sum of its cases" with scenarios {
  with_tool(() => {
    write_file(
      "one.xml",
      `<testsuite><testcase classname="o" name="a" file="orders.py" time="1.0004"/>`
        + `<testcase classname="s" name="a" file="stock.py" time="0.7"/>`
        + `<testcase classname="o" name="b" file="orders.py" time="2.0004"/>`
        + `<testcase classname="o" name="c" file="orders.py" time="50"><skipped/></testcase>`
        + `<testcase classname="o" name="d" file="orders.py"/>`
        + `<testcase classname="o" name="e" time="7"/></testsuite>`,
    )
    write_file(
      "two.xml",
      `<testsuite><testcase classname="o" name="a" file="orders.py" time="1"/>`
        + `<testcase classname="o" name="b" file="orders.py" time="0.01"><failure message="no"/></testcase>`
        + `<testcase classname="s" name="a" file="stock.py" time="0.9"/></testsuite>`,
    )
    suite_json = `{"tests": [{"name": "tests/orders.py"}, {"name": "tests/stock.py"}]}`
    stdout = `{"predicted_ms":3800,"another_worker":{"helps":true,"saves_ms":800},`
      + `"shards":[{"shard":1,"predicted_ms":3800,"fixtures":[],"tests":[`
      + `{"name":"tests/orders.py","predicted_ms":3000,"is_new":false},`
      + `{"name":"tests/stock.py","predicted_ms":800,"is_new":false}]}]}`
      + "\n"
    expect run_command(
      `-w 1 --json --reports one.xml --reports two.xml --report-name tests/{file}`,
      input: suite_json,
    )
      == CommandResult {
        stdout,
        stderr: "shard-plan: reports: 2, cases: 9, unmatched: 1, new tests: 0\n",
      }
  })
}

test "tests that failed or were skipped stay new, and are guessed from the reported ones"
    with scenarios {
  with_tool(() => {
    write_report("r.xml", [
      case_xml("Pages", "home", seconds: "4"),
      case_xml("Pages", "cart", "<error>timed out</error>", seconds: "600"),
      case_xml("Pages", "login", "<skipped/>", seconds: "0"),
      case_xml("Sums", "add", seconds: "0.01"),
      case_xml("Sums", "tax", seconds: "2E-2"),
      case_xml("Sums", "gone", "<skipped/>", seconds: "0"),
    ])
    suite_json = `{"fixtures": [{"name": "browser", "setup_ms": 5000}], "tests": [`
      + `{"name": "Pages#home", "fixtures": ["browser"]}, `
      + `{"name": "Pages#cart", "fixtures": ["browser"]}, `
      + `{"name": "Pages#login", "fixtures": ["browser"]}, {"name": "Sums#add"}, `
      + `{"name": "Sums#tax"}], "chains": [["Pages#login", "Pages#cart"]]}`
    stdout = `{"predicted_ms":17030,"another_worker":{"helps":true,"saves_ms":4030},`
      + `"shards":[{"shard":1,"predicted_ms":17030,"fixtures":[`
      + `{"name":"browser","setup_ms":5000}],"tests":[`
      + `{"name":"Pages#login","predicted_ms":4000,"is_new":true},`
      + `{"name":"Pages#cart","predicted_ms":4000,"is_new":true},`
      + `{"name":"Pages#home","predicted_ms":4000,"is_new":false},`
      + `{"name":"Sums#add","predicted_ms":10,"is_new":false},`
      + `{"name":"Sums#tax","predicted_ms":20,"is_new":false}]}]}`
      + "\n"
    expect run_command(
      `-w 1 --json --reports r.xml --report-name {classname}#{name}`,
      input: suite_json,
    )
      == CommandResult {
        stdout,
        stderr: "shard-plan: reports: 1, cases: 6, unmatched: 1, new tests: 2\n",
      }
  })
}

test "a folder with no reports is fine" with scenarios {
  with_tool(() => {
    write_file("runs/empty.txt", "no builds yet\n")
    suite_json = `{"tests": [{"name": "b"}, {"name": "a"}]}`
    stdout = "a\nb\n"
    expect run_command("-w 1 --shard 1 --reports runs", input: suite_json) == CommandResult {
      stdout,
      stderr: "shard-plan: reports: 0, cases: 0, unmatched: 0, new tests: 2\n",
    }
  })
}

test "a report that's cut short is refused by name" with scenarios {
  with_tool(() => {
    write_report("runs/good.xml", [case_xml("A", "a")])
    write_file("runs/short.xml", `<testsuite><testcase classname="A" name="a" time="2"/>`)
    suite_json = `{"tests": [{"name": "A.a"}]}`
    expect run_command("-w 1 --shard 1 --reports runs", input: suite_json) == CommandResult {
      exit_code: 1,
      stderr: "shard-plan: \"runs/short.xml\": it isn't well-formed XML: the document ends too soon, on line 1, column 55\n",
    }
  })
}

test "any other .xml file in a folder of reports stops the run" with scenarios {
  with_tool(() => {
    write_report("runs/41.xml", [case_xml("A", "a")])
    write_file("runs/coverage.xml", `<coverage line-rate="0.9"/>`)
    suite_json = `{"tests": [{"name": "A.a"}]}`
    expect run_command("-w 1 --shard 1 --reports runs", input: suite_json) == CommandResult {
      exit_code: 1,
      stderr: "shard-plan: \"runs/coverage.xml\": its root is <coverage>, and not <testsuites> or <testsuite>\n",
    }
  })
}

test "a bad time is refused even on an unmatched case" with scenarios {
  with_tool(() => {
    write_report("comma.xml", [case_xml("A", "a"), case_xml("Gone", "b", seconds: "1,5")])
    suite_json = `{"tests": [{"name": "A.a"}]}`
    expect run_command("-w 1 --reports comma.xml", input: suite_json) == CommandResult {
      exit_code: 1,
      stderr: "shard-plan: \"comma.xml\": the time \"1,5\" isn't a number of seconds, such as 0.25\n",
    }
  })
}

test "a missing report, a bad pattern or a pattern with no reports exits with 2" with scenarios {
  with_tool(() => {
    write_file("r.xml", "<testsuite/>")
    for (options, message) in [
      ("--reports r.xml --reports gone", `"gone": no such file or folder`),
      (`--report-name {name}`, "--report-name needs --reports"),
      (`--reports r.xml --report-name {class}.{name}`, "no other brace"),
      ("--reports r.xml --report-name name", "must have"),
    ] {
      ran = run_command("-w 1 shop {options}")
      expect ran.exit_code == 2 and ran.stdout == "" and ran.stderr.contains(message)
    }
  })
}
