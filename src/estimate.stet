// Predicts a test's time from the timings that the user gave.
part proofs/estimate

import ./input { Milliseconds, Test }

// What a new test is expected to take if no test in the suite has a timing.
const fallback_ms = 1000

pub fn guess_ms(tests: [Test]) -> Milliseconds {
  claim result >= 1, result == expected_new_ms(tests)

  median(tests.filter_map(test => timed_ms(test))) else fallback_ms
}

// This is none for a new test. If tests could be free, any number could pile up on one shard.
pub fn timed_ms(test: Test) -> Milliseconds? { max(try median(test.timings_ms), 1) }

// Of an even count, this is halfway between the middle two, rounded up.
pub fn median(timings: [Milliseconds]) -> Milliseconds? {
  claim (result is none) == timings.is_empty()
  claim if result is some(ms) { ms == middle(timings) }

  // Freak runs can't drag it away: at most half of the timings are on either side of it.
  claim if result is some(ms) {
    timings.count(each => each < ms) * 2 <= timings.size
      and timings.count(each => each > ms) * 2 <= timings.size
  }

  if timings.is_empty() { return none }
  sorted = timings.sorted()
  proof sorting_ranks(timings, sorted, (sorted.size - 1) / 2)
  proof sorting_ranks(timings, sorted, sorted.size / 2)
  proof middle_splits_evenly(timings)
  (sorted[(sorted.size - 1) / 2] + sorted[sorted.size / 2] + 1) / 2
}

// The time that a plan has to give `test`, which is one of `all_tests`.
pub spec fn expected_ms(test: Test, all_tests: [Test]) -> Int {
  claim result >= 1

  if test.timings_ms.size > 0 { expected_timed_ms(test) } else { expected_new_ms(all_tests) }
}

spec fn expected_timed_ms(test: Test) -> Int {
  if middle(test.timings_ms) == 0 { 1 } else { middle(test.timings_ms) }
}

spec fn expected_new_ms(all_tests: [Test]) -> Int {
  if known_times(all_tests).size > 0 { middle(known_times(all_tests)) } else { 1000 }
}

// The predicted times of those that are timed.
spec fn known_times(tests: [Test]) -> [Int] {
  tests.filter(test => test.timings_ms.size > 0).map(test => expected_timed_ms(test))
}

// The median, defined by counting and not by sorting.
spec fn middle(times: [Int]) -> Int {
  opaque

  claim if times.all(ms => ms >= 0) { result >= 0 }
  claim if times.size > 0 and times.all(ms => ms >= 1) { result >= 1 }

  half = times.size / 2
  if times.size % 2 == 1 { return ranked(times, half) }
  (ranked(times, half - 1) + ranked(times, half)).ceil_div(2)
}

spec fn ranked(times: [Int], rank: Int) -> Int {
  opaque

  claim result == 0 or times.has(result)

  if times.find_where(ms => has_rank(ms, rank, times)) is some(at) { times[at] } else { 0 }
}

// The shortest time has rank 0. Times that tie share their ranks.
spec fn has_rank(ms: Int, rank: Int, times: [Int]) -> Bool {
  times.count(each => each < ms) <= rank < times.count(each => each <= ms)
}
