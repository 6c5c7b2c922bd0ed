// Turns recent builds' reports into timings and counts of failures, and adds the timings to the
// suite's own.
part proofs/history

import ./input { Input, Milliseconds, Test }
import ./junit { Case }
import ./pattern { Pattern }

// `path` is only for messages.
pub data Report { path: Text, contents: List<u8> }

pub data Timing { test: Text, ms: Milliseconds }

// For each test that has failed, the number of reports in which it did.
pub type Failures = Map<Text, Int>

pub data History {
  timings: List<Timing> = [],
  failures: Failures = Map(),
  report_count: Int = 0,
  case_count: Int = 0,
  unmatched_count: Int = 0,
}

pub data Problem { path: Text, reason: Text }

pub fn Problem.message(self) -> Text { "\"{@path}\": {@reason}" }

data SumTooLong { test: Text }

// `at` is the report's place among those that were read.
data Refused { at: Size, reason: Text }

// Reports with identical bytes count as one.
pub fn History.new(reports: [Report], naming: Pattern, typed: Input) -> History {
  claim if succeeds {
    counts_failures(result.failures, distinct_contents(reports), naming, typed)
  }

  // `read_all` isn't given the paths, which is how the proof knows that they can't change a plan.
  // So a refused report's path is found here, as that of the first report with those bytes.
  distinct = distinct_contents(reports)
  read_all(distinct, naming, typed) catch refused {
    report = reports.first_where(each => each.contents == distinct[refused.at]) else never
    fail Problem { path: report.path, reason: refused.reason }
  }
}

// These are sorted, so that nothing can depend on the order in which they were given.
fn distinct_contents(reports: [Report]) -> List<List<u8>> {
  claim is_ascending(result)
  claim every contents: List<u8> {
    result.has(contents) == reports.any(each => each.contents == contents)
  }

  var distinct = reports.map(report => report.contents)
  distinct.sort()
  distinct.dedup()
  distinct
}

fn read_all(all_contents: [List<u8>], naming: Pattern, typed: Input) -> History {
  claim if succeeds {
    counts_failures(result.failures, all_contents, naming, typed)
  }

  names = Set.of(typed.tests.map(test => Text(test.name)))
  var history = History {}
  for done, contents in all_contents {
    invariant counts_failures(history.failures, all_contents[..done], naming, typed)

    history.add(junit.parse(contents, naming), names) catch e {
      reason = match e {
        junit.Problem(problem) => problem.message()
        SumTooLong { test } =>
          "the cases of \"{test}\" add up to more than {input.max_ms.with_commas()} ms"
      }

      fail Refused { at: done, reason }
    }
  }

  history
}

// Adds one report's cases.
fn History.add(edit self, all_cases: [Case], names: Set<Text>) {
  claim if succeeds {
    every test: Text {
      failures_of(test, @failures) == min(
        failures_of(test, old @failures) + Int(names.has(test) and has_failure(test, all_cases)),
        Int.max_value(),
      )
    }
  }

  failed = failed_in(all_cases, names)
  @timings.append(timings_in(all_cases, names, failed))
  for test in failed { @failures.increment(test) }
  @report_count += 1
  @case_count += all_cases.size
  @unmatched_count += all_cases.count(case => not (case.name is some(name) and names.has(name)))
}

// Which of the tests with these names failed in one report's cases.
fn failed_in(all_cases: [Case], names: Set<Text>) -> Set<Text> {
  claim every test: Text {
    result.has(test) == (names.has(test) and has_failure(test, all_cases))
  }

  var failed = Set<Text>()
  for case in all_cases {
    if case.has_failed and case.name is some(name) and names.has(name) { failed.add(name) }
  }

  failed
}

// The timings that one report's cases give to the tests with these names. Those that `failed` in
// it get none.
fn timings_in(all_cases: [Case], names: Set<Text>, failed: Set<Text>) -> List<Timing> {
  proved require every test in names { failed.has(test) == has_failure(test, all_cases) }
  claim if succeeds { result.all_distinct(timing => timing.test) }
  claim if succeeds {
    every name: Text {
      result.any(timing => timing.test == name) == (names.has(name) and is_timed(name, all_cases))
    }
  }

  claim if succeeds {
    every timing in result { timing.ms == total_ms(timing.test, all_cases) }
  }

  claim if fails {
    any name in names {
      is_timed(name, all_cases) and total_ms(name, all_cases) >= 1 << 53
    }
  }

  var sums = Map<Text, i128>()
  for done, case in all_cases {
    invariant every test: Text {
      sums.has(test) == all_cases[..done].any(each => counts_for(test, each))
    }

    invariant every test: Text { (sums.get(test) else 0) == total_ms(test, all_cases[..done]) }

    name = case.name else continue
    if not case.is_skipped and case.ms is some(ms) { sums.get_or_insert(name, 0) += ms }
  }

  var timings = List<Timing>()
  for test, sum in sums {
    if not names.has(test) or failed.has(test) { continue }
    ms = Milliseconds.of(sum) else fail SumTooLong { test }
    timings.push(Timing { test, ms })
  }

  timings
}

pub spec fn failures_of(test: Text, failures: Failures) -> Int { failures.get(test) else 0 }

spec fn counts_failures(
  failures: Failures,
  all_contents: [List<u8>],
  naming: Pattern,
  typed: Input,
) -> Bool {
  every test in typed.tests {
    failures_of(test.name, failures)
      == all_contents.count(contents => is_failed_in(test.name, contents, naming))
  }
}

spec fn is_failed_in(test: Text, contents: List<u8>, naming: Pattern) -> Bool {
  junit.parse(contents, naming) returns all_cases and has_failure(test, all_cases)
}

spec fn is_timed(test: Text, all_cases: [Case]) -> Bool {
  all_cases.any(case => counts_for(test, case)) and not has_failure(test, all_cases)
}

spec fn has_failure(test: Text, all_cases: [Case]) -> Bool {
  all_cases.any(case => case.name == test and case.has_failed)
}

spec fn counts_for(test: Text, case: Case) -> Bool {
  case.name == test and not case.is_skipped and case.ms is not none
}

spec fn total_ms(test: Text, all_cases: [Case]) -> Int {
  all_cases.sum(case => if counts_for(test, case) and case.ms is some(ms) { ms } else { 0 })
}

// The suite as it would be if the user had typed these timings into it.
pub fn with_timings(typed: Input, timings: [Timing]) -> Input {
  claim is_typed_in(result, typed, timings)

  var by_test = Map<Text, List<Milliseconds>>()
  for done, timing in timings {
    invariant every test: Text {
      (by_test.get(test) else []) == times_of(test, timings[..done])
    }

    by_test.get_or_insert(timing.test, []).push(timing.ms)
  }

  tests = typed.tests.map(test => Test {
    ..test,
    timings_ms: test.timings_ms + (by_test.get(test.name) else []),
  })

  Input { ..typed, tests }
}

// `given` differs from `typed` only in that each test has its own of these timings too.
pub spec fn is_typed_in(given: Input, typed: Input, timings: [Timing]) -> Bool {
  given.fixtures == typed.fixtures
    and given.chains == typed.chains
    and given.tests.size == typed.tests.size
    and every at, test in typed.tests {
      given.tests[at].name == test.name
        and given.tests[at].fixtures == test.fixtures
        and given.tests[at].timings_ms == test.timings_ms + times_of(test.name, timings)
    }
}

spec fn times_of(test: Text, timings: [Timing]) -> [Milliseconds] {
  timings.filter(timing => timing.test == test).map(timing => timing.ms)
}

// `given` is the suite with these timings added.
pub fn History.summary(self, given: Input) -> Text {
  new_count = given.tests.count(test => test.timings_ms.is_empty())
  "reports: {@report_count}, cases: {@case_count}, unmatched: {@unmatched_count}, new tests: {new_count}"
}
