import ./helpers/workloads { HandCount, Sample, copies, fastest_ms, is_sound }

test "a small workload gets the fastest plan there is" (sample: Sample, workers: HandCount) {
  work = sample.workload(max_bundles: 6)
  hands = best_hands(work, workers)
  expect hands.size <= workers and is_sound(work, hands)
  expect workload.slowest_ms(hands) == fastest_ms(work, workers)
}

// Each of four fixtures has 1,000 ms of tests, so the best plan gives each two of the eight
// workers.
test "a larger workload comes within 1% of a plan that's known to be the best" {
  var bundles = List<workload.Bundle>()
  for fixture in 0..4 {
    for ms in [170, 130, 110, 90, 210, 140, 80, 70] { bundles.append(copies(1, ms, [fixture])) }
  }

  work = Workload { setup_ms: [400, 400, 400, 400], bundles }
  hands = best_hands(work, 8)
  expect is_sound(work, hands)
  expect 900 <= workload.slowest_ms(hands) <= 909
}
