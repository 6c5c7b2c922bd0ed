test "a test is predicted to take its median, so one freak run doesn't count" {
  expect median([100, 60_000, 90]) == 100
  expect median([7]) == 7
  expect median([13, 10]) == 12
  expect median([input.max_ms, input.max_ms]) == input.max_ms
}

test "no more than half of the timings are on either side of the median" (
  timings: List<Milliseconds>,
) {
  middle = median(timings) else return
  expect timings.count(ms => ms < middle) * 2 <= timings.size
  expect timings.count(ms => ms > middle) * 2 <= timings.size
}

fn needing(fixtures: List<Name>, timings_ms: List<Milliseconds> = []) -> Test {
  Test { name: "any", timings_ms, fixtures }
}

test "a new test gets the largest of its fixtures' medians, where each timed test counts once" {
  tests = [
    needing(["browser", "database", "database"], [4000]),
    needing(["browser"], [6001]),
    needing(["database"], [300]),
    needing(["database"], [500]),
    needing([], [10]),
    needing([], [20]),
    needing(["database", "browser", "seed"]),
    needing(["database"]),
    needing(["seed"]),
  ]

  expect predict(tests) == [4000, 6001, 300, 500, 10, 20, 5001, 500, 400]
}

test "a guess from a fixture stands even if most tests are slower" {
  tests = [
    needing(["cache"], [0]),
    needing([], [90]),
    needing([], [90]),
    needing(["cache", "seed"]),
  ]
  expect predict(tests) == [1, 90, 90, 1]
}

test "new tests say nothing about each other" {
  expect predict([needing(["browser"]), needing(["browser"])]) == [1000, 1000]
}
