// Lemmas about a bundle's time.
part of workload

// The bundle has these tests' time, and the numbers of the fixtures that they need.
spec fn describes(bundle: Bundle, tests: [Test], fixtures: [Fixture]) -> Bool {
  bundle.ms == tests.sum(test => test.ms)
    and (every at in bundle.fixtures { at < fixtures.size })
    and every at, fixture in fixtures { bundle.fixtures.has(at) == is_needed(fixture, tests) }
}

spec fn describes_all(bundles: [Bundle], tests: [Test], fixtures: [Fixture]) -> Bool {
  (every test in tests { test.place.bundle < bundles.size })
    and every number, bundle in bundles { describes(bundle, tests_of(number, tests), fixtures) }
}

proof fn adding_a_test(
  before: [Bundle],
  after: [Bundle],
  done: [Test],
  test: Test,
  needed: [Size],
  fixtures: [Fixture],
) {
  require describes_all(before, done, fixtures),
    test.place.bundle < before.size,
    after.size == before.size
  require every at in needed { at < fixtures.size }
  require every at, fixture in fixtures { needed.has(at) == test.fixtures.has(fixture.name) }
  require every number, was in before {
    if number == test.place.bundle {
      after[number].ms == was.ms + test.ms and after[number].fixtures == was.fixtures + needed
    } else {
      after[number] == was
    }
  }

  claim describes_all(after, done + [test], fixtures)
}

spec fn needed_ms(fixtures: [Fixture], tests: [Test]) -> Int {
  fixtures.sum(fixture => if is_needed(fixture, tests) { fixture.setup_ms } else { 0 })
}

proof fn setup_adds_up(numbers: [Size], fixtures: [Fixture], tests: [Test]) {
  require numbers.all_distinct(at => at), every at in numbers { at < fixtures.size }
  require every at, fixture in fixtures { numbers.has(at) == is_needed(fixture, tests) }
  claim numbers.sum(at => fixtures[at].setup_ms) == needed_ms(fixtures, tests)

  picking_adds_up(numbers, fixtures)
}

proof fn picking_adds_up(numbers: [Size], fixtures: [Fixture]) {
  require numbers.all_distinct(at => at), every at in numbers { at < fixtures.size }
  claim numbers.sum(at => fixtures[at].setup_ms)
    == range_list(0, fixtures.size)
      .sum(at => if numbers.has(at) { fixtures[at].setup_ms } else { 0 })

  if numbers.last() is some(last) {
    spec rest = numbers[..numbers.size - 1]
    picking_adds_up(rest, fixtures)
    sum_differs_at(
      range_list(0, fixtures.size),
      last,
      at => if numbers.has(at) { fixtures[at].setup_ms } else { 0 },
      at => if rest.has(at) { fixtures[at].setup_ms } else { 0 },
    )
  }
}
