// Lemmas about medians.
part of estimate

proof fn sorting_ranks(times: [Int], sorted: [Int], rank: Int) {
  require is_permutation(times, sorted), 0 <= rank < sorted.size
  require every later in 0..sorted.size {
    every at in 0..later { sorted[at] <= sorted[later] }
  }

  claim ranked(times, rank) == sorted[rank], has_rank(sorted[rank], rank, times)

  spec ms = sorted[rank]
  prove sorted == sorted[..rank] + sorted[rank..]
  prove sorted[..rank + 1].count(each => each <= ms) == rank + 1
  rank_is_unique(times, rank, ms)
}

proof fn rank_is_unique(times: [Int], rank: Int, ms: Int) {
  require times.has(ms), has_rank(ms, rank, times)
  claim ranked(times, rank) == ms
}

proof fn middle_splits_evenly(times: [Int]) {
  require has_rank(ranked(times, (times.size - 1) / 2), (times.size - 1) / 2, times)
  require has_rank(ranked(times, times.size / 2), times.size / 2, times)
  require ranked(times, (times.size - 1) / 2) <= ranked(times, times.size / 2)
  claim times.count(each => each < middle(times)) * 2 <= times.size
  claim times.count(each => each > middle(times)) * 2 <= times.size

  spec low = ranked(times, (times.size - 1) / 2)
  prove times.count(each => each > middle(times)) + times.count(each => each <= low) <= times.size
}

proof fn order_keeps_rank(a: [Int], b: [Int], rank: Int) {
  require is_permutation(a, b)
  claim ranked(a, rank) == ranked(b, rank)

  if a.find_where(ms => has_rank(ms, rank, a)) is some(at) { rank_is_unique(b, rank, a[at]) }
}

proof fn order_keeps_middle(a: [Int], b: [Int]) {
  require is_permutation(a, b)
  claim middle(a) == middle(b)

  order_keeps_rank(a, b, a.size / 2)
}

proof fn one_more_test(tests: [Test], done: Int) {
  require 0 <= done < tests.size
  claim every name: Name {
    times_with(name, tests[..done + 1])
      == if tests[done].timings_ms.size > 0 and tests[done].fixtures.has(name) {
        times_with(name, tests[..done]) + [expected_timed_ms(tests[done])]
      } else {
        times_with(name, tests[..done])
      }
  }
}

// Each test of `b` has the timings and fixtures of a's, in any order.
spec fn are_alike(a: [Test], b: [Test]) -> Bool {
  a.size == b.size and every at in 0..a.size {
    is_permutation(a[at].timings_ms, b[at].timings_ms)
      and is_permutation(a[at].fixtures, b[at].fixtures)
  }
}

proof fn same_known_times(a: [Test], b: [Test]) {
  require are_alike(a, b)
  claim known_times(a) == known_times(b)

  if a.size > 0 {
    same_known_times(a[..a.size - 1], b[..a.size - 1])
    order_keeps_middle(a[a.size - 1].timings_ms, b[a.size - 1].timings_ms)
  }
}

proof fn same_times_with(name: Name, a: [Test], b: [Test]) {
  require are_alike(a, b)
  claim times_with(name, a) == times_with(name, b)

  if a.size > 0 {
    same_times_with(name, a[..a.size - 1], b[..a.size - 1])
    order_keeps_middle(a[a.size - 1].timings_ms, b[a.size - 1].timings_ms)
    one_more_test(a, a.size - 1)
    one_more_test(b, a.size - 1)
  }
}

proof fn order_keeps_fixture_median(name: Name, a: [Test], b: [Test]) {
  require is_permutation(a, b)
  claim fixture_median(name, a) == fixture_median(name, b)

  order_keeps_middle(times_with(name, a), times_with(name, b))
}

proof fn same_estimate(a: Test, a_tests: [Test], b: Test, b_tests: [Test]) {
  require is_permutation(a.timings_ms, b.timings_ms), is_permutation(a.fixtures, b.fixtures)
  require is_permutation(known_times(a_tests), known_times(b_tests))
  require every name: Name {
    fixture_median(name, a_tests) == fixture_median(name, b_tests)
  }

  claim expected_ms(a, a_tests) == expected_ms(b, b_tests)

  order_keeps_middle(a.timings_ms, b.timings_ms)
}

pub proof fn normalizing_keeps_estimates(given: [Test], tidied: [Test], normalized: [Test]) {
  require is_permutation(normalized, tidied), tidied.size == given.size
  require every at in 0..given.size { is_permutation(given[at].timings_ms, tidied[at].timings_ms) }
  require every at in 0..given.size { is_permutation(given[at].fixtures, tidied[at].fixtures) }
  claim every at in 0..given.size {
    expected_ms(tidied[at], normalized) == expected_ms(given[at], given)
  } by {
    same_estimate(given[at], given, tidied[at], normalized)
  }

  same_known_times(given, tidied)
  prove every name: Name {
    fixture_median(name, given) == fixture_median(name, normalized)
  } by {
    same_times_with(name, given, tidied)
    order_keeps_fixture_median(name, normalized, tidied)
  }
}
