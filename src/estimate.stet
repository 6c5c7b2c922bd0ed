// Predicts a test's time from the timings that the user gave.
part proofs/estimate

import ./input { Milliseconds, Name, Test }

// What a new test is expected to take if no test in the suite has a timing.
const fallback_ms = 1000

// Returns each test's time. A new test is guessed from the timed tests that share its fixtures.
pub fn predict(tests: [Test]) -> List<Milliseconds> {
  claim result.size == tests.size
  claim every at, test in tests { result[at] == expected_ms(test, tests) }

  usual_ms = median(tests.filter_map(test => timed_ms(test))) else fallback_ms
  medians = medians_by_fixture(tests)
  tests.map(test => {
    timed_ms(test) else test.fixtures.filter_map(name => medians.get(name)).max() else usual_ms
  })
}

// This is none for a new test. If tests could be free, any number could pile up on one shard.
fn timed_ms(test: Test) -> Milliseconds? { max(try median(test.timings_ms), 1) }

// For each fixture that a timed test needs, the median time of the timed tests that need it.
fn medians_by_fixture(tests: [Test]) -> Map<Name, Milliseconds> {
  var times = Map<Name, List<Milliseconds>>()
  for test in tests {
    ms = timed_ms(test) else continue
    for name in Set.of(test.fixtures) { times.get_or_insert(name, []).push(ms) }
  }

  var medians = Map<Name, Milliseconds>()
  for name, its_times in times { medians[name] = median(its_times) else never }
  medians
}

// Of an even count, this is halfway between the middle two, rounded up.
pub fn median(timings: [Milliseconds]) -> Milliseconds? {
  claim (result is none) == timings.is_empty()
  claim if result is some(ms) { ms == middle(timings) }

  // Freak runs can't drag it away: at most half of the timings are on either side of it.
  claim if result is some(ms) {
    timings.count(each => each < ms) * 2 <= timings.size
      and timings.count(each => each > ms) * 2 <= timings.size
  }

  if timings.is_empty() { return none }
  sorted = timings.sorted()
  proof sorting_ranks(timings, sorted, (sorted.size - 1) / 2)
  proof sorting_ranks(timings, sorted, sorted.size / 2)
  proof middle_splits_evenly(timings)
  (sorted[(sorted.size - 1) / 2] + sorted[sorted.size / 2] + 1) / 2
}

// The time that a plan has to give `test`, which is one of `all_tests`.
pub spec fn expected_ms(test: Test, all_tests: [Test]) -> Int {
  claim result >= 1

  if test.timings_ms.size > 0 { expected_timed_ms(test) } else { expected_new_ms(test, all_tests) }
}

spec fn expected_timed_ms(test: Test) -> Int {
  if middle(test.timings_ms) == 0 { 1 } else { middle(test.timings_ms) }
}

spec fn expected_new_ms(test: Test, all_tests: [Test]) -> Int {
  known = test.fixtures.filter(name => times_with(name, all_tests).size > 0)
  if known.map(name => middle(times_with(name, all_tests))).max() is some(ms) { return ms }
  if known_times(all_tests).size > 0 { middle(known_times(all_tests)) } else { 1000 }
}

spec fn times_with(fixture: Name, tests: [Test]) -> [Int] {
  known_times(tests.filter(test => test.fixtures.has(fixture)))
}

// The predicted times of those that are timed.
spec fn known_times(tests: [Test]) -> [Int] {
  tests.filter(test => test.timings_ms.size > 0).map(test => expected_timed_ms(test))
}

// The median, defined by counting and not by sorting.
spec fn middle(times: [Int]) -> Int {
  opaque

  claim if times.all(ms => ms >= 0) { result >= 0 }
  claim if times.size > 0 and times.all(ms => ms >= 1) { result >= 1 }

  half = times.size / 2
  if times.size % 2 == 1 { return ranked(times, half) }
  (ranked(times, half - 1) + ranked(times, half)).ceil_div(2)
}

spec fn ranked(times: [Int], rank: Int) -> Int {
  opaque

  claim result == 0 or times.has(result)

  if times.find_where(ms => has_rank(ms, rank, times)) is some(at) { times[at] } else { 0 }
}

// The shortest time has rank 0. Times that tie share their ranks.
spec fn has_rank(ms: Int, rank: Int, times: [Int]) -> Bool {
  times.count(each => each < ms) <= rank < times.count(each => each <= ms)
}
