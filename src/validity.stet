// Which suites have to get a plan. None of this runs.
import ./chains
import ./estimate
import ./input { Input, Name }

pub spec fn is_valid(given: Input) -> Bool {
  given.tests.all_distinct(test => test.name)
    and given.fixtures.all_distinct(fixture => fixture.name)
    and are_fixtures_listed(given)
    and chains.are_listed(given.chains, given.tests.map(test => test.name))
    and has_no_circle(given)
    and serial_ms(given) < 1 << 53
}

spec fn are_fixtures_listed(given: Input) -> Bool {
  every test in given.tests {
    every name in test.fixtures {
      any fixture in given.fixtures { fixture.name == name }
    }
  }
}

spec fn has_no_circle(given: Input) -> Bool {
  every tests: List<Name> { not chains.is_circle(tests, given.chains) }
}

pub spec fn serial_ms(given: Input) -> Int {
  given.tests.sum(test => estimate.expected_ms(test, given.tests))
    + given.fixtures.sum(fixture => fixture.setup_ms)
}

pub proof fn normalizing_keeps_validity(given: Input, normalized: Input) {
  require is_permutation(normalized.fixtures, given.fixtures)
  require is_permutation(normalized.chains, given.chains)
  require is_permutation(normalized.tests, given.tests.map(test => test.normalized()))
  claim is_valid(normalized) == is_valid(given)

  spec tidied = given.tests.map(test => test.normalized())
  prove every at, test in given.tests {
    tidied[at].name == test.name
      and is_permutation(test.fixtures, tidied[at].fixtures)
      and is_permutation(test.timings_ms, tidied[at].timings_ms)
  }

  estimate.normalizing_keeps_estimates(given.tests, tidied, normalized.tests)
  prove tidied.map(test => estimate.expected_ms(test, normalized.tests))
    == given.tests.map(test => estimate.expected_ms(test, given.tests))
  prove normalized.tests.all_distinct(test => test.name)
    == given.tests.all_distinct(test => test.name)
  prove are_fixtures_listed(normalized) == are_fixtures_listed(given)
  prove chains.are_listed(normalized.chains, normalized.tests.map(test => test.name))
    == chains.are_listed(given.chains, given.tests.map(test => test.name))
}
