fn timed(name: Name, timings_ms: List<Milliseconds>) -> input.Test {
  input.Test { name, timings_ms }
}

test "a new test with no fixture is predicted to take as long as the median test" {
  tests = [timed("a", [10, 10, 10, 10]), timed("b", [30]), timed("c", [900]), timed("new", [])]
  suite = Suite(Input { tests: copy tests[..] })
  expect suite.tests.map(test => (test.ms, test.is_new))
    == [(10, false), (30, false), (900, false), (30, true)]
}

test "a new test is never taken to be free" {
  expect Suite(Input { tests: [timed("instant", [0]), timed("new", [])] }).tests[1].ms == 1
}

test "if no test has a timing, each is predicted to take a second" {
  expect Suite(Input { tests: [timed("new", [])] }).tests[0].ms == 1000
}

test "a name that's listed twice is refused" {
  expect Suite(Input {
    tests: [timed("a", [1]), timed("b", []), timed("a", [2])],
  }) fails Problem.repeated_test("a")

  database = Fixture { name: "database", setup_ms: 5 }
  expect Suite(Input { fixtures: [database, database], tests: [] }) fails Problem.repeated_fixture(
    "database"
  )
}

test "a fixture with no setup time listed is refused" {
  expect Suite(Input {
    tests: [input.Test { name: "a", fixtures: ["cache"] }],
  }) fails Problem.unknown_fixture("a", "cache")
}

test "times that add up to too much are refused" {
  expect Suite(Input { tests: [timed("a", [input.max_ms - 1]), timed("b", [0])] }).tests.size == 2
  expect Suite(Input {
    tests: [timed("a", [input.max_ms]), timed("b", [each(0, 1)])],
  }) fails Problem.too_long

  many = List.filled_by(2000, at => timed("test {at}", [input.max_ms]))
  expect Suite(Input { tests: many }) fails Problem.too_long
}
