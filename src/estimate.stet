// Predicts a test's time from the timings that the user gave.
part proofs/estimate

import ./input { Milliseconds, Name, Test }

// What a new test is expected to take if no test in the suite has a timing.
const fallback_ms = 1000

// Returns each test's time. A new test is guessed from the timed tests that share its fixtures.
pub fn predict(tests: [Test]) -> List<Milliseconds> {
  claim result.size == tests.size
  claim every at, test in tests { result[at] == expected_ms(test, tests) }

  usual_ms = median(tests.filter_map(test => timed_ms(test))) else fallback_ms
  medians = medians_by_fixture(tests)
  tests.map(test => {
    timed_ms(test) else test.fixtures.filter_map(name => medians.get(name)).max() else usual_ms
  })
}

// This is none for a new test. If tests could be free, any number could pile up on one shard.
fn timed_ms(test: Test) -> Milliseconds? {
  claim (result is none) == test.timings_ms.is_empty()
  claim if result is some(ms) { ms == expected_timed_ms(test) }

  max(try median(test.timings_ms), 1)
}

// For each fixture that a timed test needs, the median time of the timed tests that need it.
fn medians_by_fixture(tests: [Test]) -> Map<Name, Milliseconds> {
  claim every name: Name { result.has(name) == (times_with(name, tests).size > 0) }
  claim every name, ms in result { ms == middle(times_with(name, tests)) }

  var times = Map<Name, List<Milliseconds>>()
  for done, test in tests {
    invariant every name: Name {
      times.has(name) == (times_with(name, tests[..done]).size > 0)
    }

    invariant every name, its_times in times { its_times == times_with(name, tests[..done]) }

    proof one_more_test(tests, done)
    ms = timed_ms(test) else continue
    needed = Set.of(test.fixtures).keys()
    for at, fixture in needed {
      invariant every name: Name {
        times.has(name) == (needed[..at].has(name) or times_with(name, tests[..done]).size > 0)
      }

      invariant every name, its_times in times {
        its_times == times_with(name, tests[..if needed[..at].has(name) { done + 1 } else { done }])
      }

      times.get_or_insert(fixture, []).push(ms)
    }
  }

  var medians = Map<Name, Milliseconds>()
  for name, its_times in times { medians[name] = median(its_times) else never }
  medians
}

// Of an even count, this is halfway between the middle two, rounded up.
pub fn median(timings: [Milliseconds]) -> Milliseconds? {
  claim (result is none) == timings.is_empty()
  claim if result is some(ms) { ms == middle(timings) }

  // Freak runs can't drag it away: at most half of the timings are on either side of it.
  claim if result is some(ms) {
    timings.count(each => each < ms) * 2 <= timings.size
      and timings.count(each => each > ms) * 2 <= timings.size
  }

  if timings.is_empty() { return none }
  sorted = timings.sorted()
  proof sorting_ranks(timings, sorted, (sorted.size - 1) / 2)
  proof sorting_ranks(timings, sorted, sorted.size / 2)
  proof middle_splits_evenly(timings)
  (sorted[(sorted.size - 1) / 2] + sorted[sorted.size / 2] + 1) / 2
}

// The time that a plan has to give `test`, which is one of `all_tests`.
pub spec fn expected_ms(test: Test, all_tests: [Test]) -> Int {
  claim result >= 1

  if test.timings_ms.size > 0 { expected_timed_ms(test) } else { expected_new_ms(test, all_tests) }
}

spec fn expected_timed_ms(test: Test) -> Int {
  if middle(test.timings_ms) == 0 { 1 } else { middle(test.timings_ms) }
}

spec fn expected_new_ms(test: Test, all_tests: [Test]) -> Int {
  claim result >= 1

  if largest_median(test.fixtures, all_tests) > 0 {
    return largest_median(test.fixtures, all_tests)
  }

  if known_times(all_tests).size > 0 { middle(known_times(all_tests)) } else { 1000 }
}

// This is 0 if no timed test needs any of these fixtures.
spec fn largest_median(fixtures: [Name], tests: [Test]) -> Int {
  claim result >= 0, every name in fixtures { fixture_median(name, tests) <= result }
  claim result == 0 or any name in fixtures { fixture_median(name, tests) == result }

  last = fixtures.last() else return 0
  max(largest_median(fixtures[..fixtures.size - 1], tests), fixture_median(last, tests))
}

spec fn fixture_median(fixture: Name, tests: [Test]) -> Int {
  claim result >= 0, (result > 0) == (times_with(fixture, tests).size > 0)

  if times_with(fixture, tests).size > 0 { middle(times_with(fixture, tests)) } else { 0 }
}

spec fn times_with(fixture: Name, tests: [Test]) -> [Int] {
  known_times(tests.filter(test => test.fixtures.has(fixture)))
}

// The predicted times of those that are timed.
spec fn known_times(tests: [Test]) -> [Int] {
  claim result.all(ms => ms >= 1)

  tests.filter(test => test.timings_ms.size > 0).map(test => expected_timed_ms(test))
}

// The median, defined by counting and not by sorting.
spec fn middle(times: [Int]) -> Int {
  opaque

  claim if times.all(ms => ms >= 0) { result >= 0 }
  claim if times.size > 0 and times.all(ms => ms >= 1) { result >= 1 }

  half = times.size / 2
  if times.size % 2 == 1 { return ranked(times, half) }
  (ranked(times, half - 1) + ranked(times, half)).ceil_div(2)
}

// Some time has each rank below the size, so `middle` never gets the 1.
spec fn ranked(times: [Int], rank: Int) -> Int {
  opaque

  claim result == 1 or times.has(result)

  if times.find_where(ms => has_rank(ms, rank, times)) is some(at) { times[at] } else { 1 }
}

// The shortest time has rank 0. Times that tie share their ranks.
spec fn has_rank(ms: Int, rank: Int, times: [Int]) -> Bool {
  times.count(each => each < ms) <= rank < times.count(each => each <= ms)
}
