// Lemmas about plans.
part of plan

proof fn shard_has_no_repeats(shards: [Shard], number: Int) {
  require 0 <= number < shards.size, every name: Name { times_run(shards, name) <= 1 }
  claim shards[number].tests.all_distinct(test => test.name)

  spec tests = shards[number].tests
  prove every name: Name {
    tests.count(test => test.name == name) <= times_run(shards, name)
  }

  prove every later in 0..tests.size {
    every at in 0..later { tests[at].name != tests[later].name }
  } by {
    prove tests == tests[..later] + tests[later..]
    prove tests[later..].count(test => test.name == tests[later].name) >= 1
    prove tests[..later].count(test => test.name == tests[later].name) == 0
  }
}

proof fn time_is_as_given(tests: [Test], given: Input) {
  require tests.all_distinct(test => test.name), given.tests.all_distinct(test => test.name)
  require every test in tests { is_as_given(test, given) }
  claim true_ms(tests, given.fixtures) == alone_ms(tests.map(test => test.name), given)

  tests_time_is_as_given(tests, given)
  prove every fixture in given.fixtures {
    is_needed(fixture, tests) == is_needed_by(tests.map(test => test.name), fixture, given)
  }
}

proof fn tests_time_is_as_given(tests: [Test], given: Input) {
  require tests.all_distinct(test => test.name), given.tests.all_distinct(test => test.name)
  require every test in tests { is_as_given(test, given) }
  claim tests.sum(test => test.ms) == named_tests_ms(tests.map(test => test.name), given)

  if tests.last() is some(last) {
    spec rest = tests[..tests.size - 1]
    spec names = tests.map(test => test.name)
    spec rest_names = rest.map(test => test.name)
    tests_time_is_as_given(rest, given)
    prove names == rest_names + [last.name]
    if given.tests.find_where(test => test.name == last.name) is some(at) {
      sum_differs_at(
        given.tests,
        at,
        test => if names.has(test.name) { estimate.expected_ms(test, given.tests) } else { 0 },
        test => if rest_names.has(test.name) { estimate.expected_ms(test, given.tests) } else { 0 },
      )
    }
  }
}
