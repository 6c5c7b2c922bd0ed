fn typed_suite() -> Input {
  Input { tests: [Test { name: "a", timings_ms: [7] }, Test { name: "b" }], chains: [["b", "a"]] }
}

fn history_of(bodies: [Str]) -> History {
  reports = List.filled_by(bodies.size, at => Report {
    path: "{at}.xml",
    contents: concat(["<testsuite>", bodies[at], "</testsuite>"]),
  })

  History(reports, Pattern(`{name}`), typed_suite())
}

const one_second = "<testcase name='a' time='1.0004'/>"
const longest = "<testcase name='a' time='9007199254740.991'/>"

test "a test's cases are rounded and then summed, but for skipped and untimed ones" {
  left_out = each("<testcase name='a'/>", "<testcase name='a' time='5'><skipped/></testcase>")
  expect history_of([one_second + left_out + one_second]).timings
    == [Timing { test: "a", ms: 2000 }]
  expect history_of([left_out]).timings.is_empty()
  expect history_of(["<testcase name='b' time='0'/>"]).timings == [Timing { test: "b", ms: 0 }]
}

test "any failed case takes away its test's timing, in that report alone" {
  failed = "<testcase name='a'>{each("<failure/>", "<error/>", "<skipped/><error/>")}</testcase>"
  expect history_of([failed + one_second, one_second, longest + longest + failed]).timings
    == [Timing { test: "a", ms: 1000 }]
}

test "a timing may be up to 2^53 - 1 ms in each report" {
  expect history_of([longest, one_second]).timings.size == 2
  more = each("<testcase name='a' time='0.001'/>", longest.repeat(2000))
  expect history_of(["", longest + more]) fails Problem { path: "1.xml", .. }
  expect history_of([longest.replace("'a'", "'gone'").repeat(2)]).timings.is_empty()
}

test "a refused report is named by the first path that has its bytes" {
  expect history_of([one_second, one_second, "<z>", "", "<z>"]) fails Problem { path: "2.xml", .. }
}

test "only reports with identical bytes count as one" {
  expect history_of([one_second, one_second + " ", one_second]).timings.size == 2
}

test "timings join the suite's own, and unmatched cases are only counted" {
  unmatched =
    "<testcase time='1'/><testcase name='A' time='1'/><testcase name=''><error/></testcase>"
  history = history_of([one_second, unmatched, unmatched])
  given = with_timings(typed_suite(), history.timings)
  expect given == Input {
    ..typed_suite(),
    tests: [Test { name: "a", timings_ms: [7, 1000] }, Test { name: "b" }],
  }

  expect history.summary(given) == "reports: 2, cases: 4, unmatched: 3, new tests: 1"
}

test "a test's failures are the distinct reports in which any of its cases failed" {
  failed = "<testcase name='a'>{each("<failure/>", "<error/>", "<skipped/><error/>")}</testcase>"
  history = history_of([failed, failed, one_second, failed + one_second + failed])
  expect history.failures == Map.of_pairs([("a", 2)])
}

test "skipped, flaky and unmatched cases aren't failures" {
  report = "<testcase name='a'><skipped/></testcase><testcase name='b'><flakyFailure/></testcase>"
    + "<testcase name='gone'><failure/></testcase><testcase><error/></testcase>"
  expect history_of([report]).failures.is_empty()
}
