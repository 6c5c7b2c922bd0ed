// Turns recent builds' reports into timings, and adds those to the suite's own.
import ./input { Input, Milliseconds, Test }
import ./junit { Case }
import ./pattern { Pattern }

// `path` is only for messages.
pub data Report { path: Text, contents: List<u8> }

pub data Timing { test: Text, ms: Milliseconds }

pub data History {
  timings: List<Timing> = [],
  report_count: Int = 0,
  case_count: Int = 0,
  unmatched_count: Int = 0,
}

pub data Problem { path: Text, reason: Text }

pub fn Problem.message(self) -> Text { "\"{@path}\": {@reason}" }

data SumTooLong { test: Text }

// Reports with identical bytes count as one.
pub fn History.new(reports: [Report], naming: Pattern, typed: Input) -> History {
  names = Set.of(typed.tests.map(test => Text(test.name)))
  var history = History {}, seen = Set<List<u8>>()
  for report in reports {
    if seen.has(report.contents) { continue }
    seen.add(report.contents)

    history.add(junit.parse(report.contents, naming), names) catch e {
      reason = match e {
        junit.Problem(problem) => problem.message()
        SumTooLong { test } =>
          "the cases of \"{test}\" add up to more than {input.max_ms.with_commas()} ms"
      }

      fail Problem { path: report.path, reason }
    }
  }

  history
}

// Adds one report's cases.
fn History.add(edit self, all_cases: [Case], names: Set<Text>) {
  @timings.append(timings_in(all_cases, names))
  @report_count += 1
  @case_count += all_cases.size
  @unmatched_count += all_cases.count(case => not (case.name is some(name) and names.has(name)))
}

// The timings that one report's cases give to the tests with these names.
fn timings_in(all_cases: [Case], names: Set<Text>) -> List<Timing> {
  var sums = Map<Text, i128>(), failed = Set<Text>()
  for case in all_cases {
    name = case.name else continue
    if case.has_failed { failed.add(name) }
    if not case.is_skipped and case.ms is some(ms) { sums.get_or_insert(name, 0) += ms }
  }

  var timings = List<Timing>()
  for test, sum in sums {
    if not names.has(test) or failed.has(test) { continue }
    ms = Milliseconds.of(sum) else fail SumTooLong { test }
    timings.push(Timing { test, ms })
  }

  timings
}

// The suite as it would be if the user had typed these timings into it.
pub fn with_timings(take typed: Input, timings: [Timing]) -> Input {
  var by_test = Map<Text, List<Milliseconds>>()
  for timing in timings { by_test.get_or_insert(timing.test, []).push(timing.ms) }

  for edit test in typed.tests {
    if by_test.get(test.name) is some(more) { test.timings_ms.extend(more) }
  }

  typed
}

// `given` is the suite with these timings added.
pub fn History.summary(self, given: Input) -> Text {
  new_count = given.tests.count(test => test.timings_ms.is_empty())
  "reports: {@report_count}, cases: {@case_count}, unmatched: {@unmatched_count}, new tests: {new_count}"
}
