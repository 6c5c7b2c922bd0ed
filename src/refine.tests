import ./helpers/workloads { HandCount, Sample, copies, is_sound }

test "refining finds the even split that dealing the longest first misses" {
  work = Workload { setup_ms: [], bundles: copies(8, 300, []) + copies(12, 200, []) }
  var hands = deal.first_deal(work, 8)
  expect workload.slowest_ms(hands) == 700

  refine(work, edit hands, effort: 20_000)
  expect workload.slowest_ms(hands) == 600
}

test "refining gathers tests that were paying for the same fixtures on every shard" {
  work = Workload { setup_ms: [100, 100], bundles: copies(2, 10, [0]) + copies(2, 10, [1]) }
  var hands: List<Hand> = [Hand { bundles: [0, 2], ms: 220 }, Hand { bundles: [1, 3], ms: 220 }]
  refine(work, edit hands, effort: 1000)
  expect hands.map(hand => hand.ms) == [120, 120]
}

test "refining keeps a deal sound, and never makes it slower" (sample: Sample, count: HandCount) {
  work = sample.workload(max_bundles: 40)
  first = deal.first_deal(work, count)
  var hands = copy first
  refine(work, edit hands, effort: 300)
  expect hands.size == count and is_sound(work, hands)
  expect workload.slowest_ms(hands) <= workload.slowest_ms(first)
}
