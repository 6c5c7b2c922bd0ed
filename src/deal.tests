import ./helpers/workloads { HandCount, Sample, copies, is_sound }

fn times(work: Workload, hand_count: Size) -> List<Int> {
  first_deal(work, hand_count).map(hand => hand.ms).sorted()
}

test "tests that share a slow fixture stay together" {
  work = Workload { setup_ms: [100, 100], bundles: copies(4, 10, [0]) + copies(4, 10, [1]) }
  expect times(work, 2) == [140, 140]
}

test "a fixture is paid for twice when that ends the build sooner" {
  expect times(Workload { setup_ms: [5], bundles: copies(8, 10, [0]) }, 2) == [45, 45]
}

test "tests with no fixture fill the gaps" {
  work = Workload { setup_ms: [60], bundles: copies(4, 10, [0]) + copies(14, 10, []) }
  expect times(work, 2) == [120, 120]
}

test "a long test isn't left until there's no room for it" {
  bundles = copies(5, 10, [0]) + copies(5, 10, [1]) + copies(1, 200, [])
  expect times(Workload { setup_ms: [50, 50], bundles }, 2) == [200, 200]
}

test "every deal has each bundle once, and the right times" (sample: Sample, count: HandCount) {
  work = sample.workload(max_bundles: 40)
  hands = first_deal(work, count)
  expect is_sound(work, hands)
  expect workload.slowest_ms(hands) >= work.floor_ms(count)
}
