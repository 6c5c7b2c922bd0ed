import ./helpers/workloads { HandCount, Sample, copies, fastest_ms, is_sound }

test "no deal is faster" (sample: Sample, count: HandCount) {
  work = sample.workload(max_bundles: 6)
  hands = fastest_deal(work, count)
  expect hands.size == count and is_sound(work, hands)
  expect workload.slowest_ms(hands) == fastest_ms(work, count)
}

test "the largest workload is split evenly" {
  work = Workload { setup_ms: [7], bundles: copies(6, 30, [0]) + copies(max_bundles - 6, 20, []) }
  hands = fastest_deal(work, 2)
  expect is_sound(work, hands)
  expect hands.map(hand => hand.ms) == [177, 177]
}
