// A suite that makes sense, with a predicted time for each test.
import ./chains
import ./estimate
import ./input { Chain, Fixture, Input, Milliseconds, Name }
import ./validity

pub data Test {
  name: Name,
  ms: Milliseconds,
  is_new: Bool,  // It has no timings, so `ms` is a guess.
  fixtures: List<Name>,
  place: chains.Place,
}

pub type Suite { pub readonly fixtures: List<Fixture>, pub readonly tests: List<Test> }
  claim @tests.all_distinct(test => test.name)
  claim @fixtures.all_distinct(fixture => fixture.name)
  claim every test in @tests { test.ms >= 1 }

pub type Problem =
  | repeated_test(Name)
  | repeated_fixture(Name)
  | unknown_fixture(test: Name, fixture: Name)
  | too_long

pub fn Problem.message(self) -> Text {
  match self {
    :repeated_test(name) => "the test \"{name}\" is listed twice"
    :repeated_fixture(name) => "the fixture \"{name}\" is listed twice"
    :unknown_fixture(test, fixture) =>
      "the test \"{test}\" needs the fixture \"{fixture}\", which isn't listed"
    :too_long => "the tests and fixtures add up to more than {input.max_ms.with_commas()} ms"
  }
}

pub fn Suite.new(given: Input) -> Suite {
  claim if succeeds {
    result.fixtures == given.fixtures and result.tests.size == given.tests.size
  }

  claim if succeeds {
    every at, test in given.tests {
      result.tests[at].name == test.name
        and result.tests[at].fixtures == test.fixtures
        and result.tests[at].ms == estimate.expected_ms(test, given.tests)
        and result.tests[at].is_new == test.timings_ms.is_empty()
    }
  }

  claim if succeeds { places_keep_chains(result.tests, given.chains) }
  claim if succeeds { places_keep_neighbors(result.tests, given.chains) }
  claim if succeeds { bundles_only_chains(result.tests, given.chains) }
  claim succeeds == validity.is_valid(given)

  test_names = given.tests.map(test => test.name)
  _ = distinct_names(test_names) catch Repeated { name } { fail Problem.repeated_test(name) }

  fixture_names = distinct_names(given.fixtures.map(each => each.name)) catch Repeated { name } {
    fail Problem.repeated_fixture(name)
  }

  for test in given.tests {
    if test.fixtures.first_where(name => not fixture_names.has(name)) is some(unknown) {
      fail Problem.unknown_fixture(test.name, unknown)
    }
  }

  places = chains.place_tests(test_names, given.chains)
  predicted_ms = estimate.predict(given.tests)
  tests = List.filled_by(given.tests.size, at => {
    test = given.tests[at]
    Test {
      name: test.name,
      ms: predicted_ms[at],
      is_new: test.timings_ms.is_empty(),
      fixtures: test.fixtures,
      place: places[at],
    }
  })

  // No shard can take longer than this, so no later sum for a shard can overflow.
  serial_ms = tests.sum(test => i128(test.ms)) + given.fixtures.sum(each => i128(each.setup_ms))
  prove tests.map(test => test.ms)
    == given.tests.map(test => estimate.expected_ms(test, given.tests))
  prove serial_ms == validity.serial_ms(given)
  if serial_ms > input.max_ms { fail Problem.too_long }

  prove every circle: List<Name> { not chains.is_circle(circle, given.chains) } by {
    if chains.is_circle(circle, given.chains) {
      chains.places_rule_out_a_circle(circle, test_names, given.chains, places)
    }
  }

  Suite { fixtures: given.fixtures, tests }
}

pub spec fn places_keep_chains(tests: [Test], all_chains: [Chain]) -> Bool {
  every chain in all_chains {
    every at in 1..chain.size {
      every a in tests {
        every b in tests {
          if a.name == chain[at - 1] and b.name == chain[at] { a.place.is_before(b.place) }
        }
      }
    }
  }
}

// No test has a turn between those of two neighbors that no other chain draws apart.
pub spec fn places_keep_neighbors(tests: [Test], all_chains: [Chain]) -> Bool {
  tests.all_distinct(test => test.place.turn) and every a in tests {
    every b in tests {
      if chains.is_only_link(a.name, b.name, all_chains) { b.place.turn == a.place.turn + 1 }
    }
  }
}

pub spec fn bundles_only_chains(tests: [Test], all_chains: [Chain]) -> Bool {
  every a in tests {
    every b in tests {
      if a.place.bundle == b.place.bundle { chains.are_joined(a.name, b.name, all_chains) }
    }
  }
}

// The time of these tests, and of each fixture that any of them needs.
pub spec fn true_ms(tests: [Test], fixtures: [Fixture]) -> Int {
  tests.sum(test => test.ms)
    + fixtures.sum(fixture => if is_needed(fixture, tests) { fixture.setup_ms } else { 0 })
}

pub spec fn is_needed(fixture: Fixture, tests: [Test]) -> Bool {
  any test in tests { test.fixtures.has(fixture.name) }
}

data Repeated { name: Name }

fn distinct_names(names: [Name]) -> Set<Name> {
  claim succeeds == names.all_distinct(name => name)

  var seen = Set<Name>()
  for at, name in names {
    invariant every other: Name { seen.has(other) == names[..at].has(other) }

    if seen.has(name) { fail Repeated { name } }
    seen.add(name)
  }

  seen
}
