test "a test is predicted to take its median, so one freak run doesn't count" {
  expect median([100, 60_000, 90]) == 100
  expect median([7]) == 7
  expect median([13, 10]) == 12
  expect median([input.max_ms, input.max_ms]) == input.max_ms
}

test "no more than half of the timings are on either side of the median" (
  timings: List<Milliseconds>,
) {
  middle = median(timings) else return
  expect timings.count(ms => ms < middle) * 2 <= timings.size
  expect timings.count(ms => ms > middle) * 2 <= timings.size
}
