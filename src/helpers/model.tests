// A plain model of a suite's times and chains, which reads only what the user gave.
import /src/input { Fixture, Input, Name }

// Drops the shortest and the longest until one or two are left.
fn model_median(times: [Int]) -> Int {
  var left = times.sorted()
  while left.size > 2 { left = copy left[1..left.size - 1] }
  left.sum().ceil_div(left.size)
}

fn model_timed_ms(test: input.Test) -> Int {
  max(model_median(test.timings_ms.map(ms => Int(ms))), 1)
}

pub fn model_test_ms(given: Input, name: Name) -> Int {
  test = given.tests.first_where(each => each.name == name) else never
  if not test.timings_ms.is_empty() { return model_timed_ms(test) }

  timed = given.tests.filter(each => not each.timings_ms.is_empty())
  var guess = 0
  for fixture in test.fixtures {
    times = timed.filter(each => each.fixtures.has(fixture)).map(each => model_timed_ms(each))
    if not times.is_empty() { guess = max(guess, model_median(times)) }
  }

  if guess > 0 { return guess }
  if timed.is_empty() { 1000 } else { model_median(timed.map(each => model_timed_ms(each))) }
}

pub fn model_fixtures(given: Input, names: [Name]) -> List<Fixture> {
  needed = given.tests.filter(test => names.has(test.name)).flat_map(test => test.fixtures)
  given.fixtures.filter(fixture => needed.has(fixture.name)).sorted()
}

pub fn model_shard_ms(given: Input, names: [Name]) -> Int {
  names.sum(name => model_test_ms(given, name))
    + model_fixtures(given, names).sum(fixture => fixture.setup_ms)
}

// The tests that chains join, or a test that's in no chain. Each bundle is sorted by name.
pub fn model_bundles(given: Input) -> List<List<Name>> {
  var bundles: List<List<Name>> = given.tests.map(test => [test.name])
  for chain in given.chains {
    joined =
      bundles.filter(bundle => bundle.any(name => chain.has(name))).flat_map(bundle => bundle)
    bundles.retain(bundle => not bundle.any(name => chain.has(name)))
    if not joined.is_empty() { bundles.push(joined.sorted()) }
  }

  bundles.sorted()
}

// `lists` has each worker's tests, in order. Each chain has to be whole and in order in one of
// them.
pub fn expect_chains_kept(lists: [List<Name>], given: Input) {
  for chain in given.chains {
    expect lists.any(list => list.filter(name => chain.has(name)) == chain)
  }
}

data Share { ms: Int, fixtures: List<Fixture> }

fn Share.total_ms(self) -> Int { @ms + @fixtures.sum(fixture => fixture.setup_ms) }

// True if any way to share the suite among the workers takes at most `limit_ms`.
pub fn can_finish_within(limit_ms: Int, given: Input, workers: Size) -> Bool {
  bundles = model_bundles(given).map(names => Share {
    ms: names.sum(name => model_test_ms(given, name)),
    fixtures: model_fixtures(given, names),
  })

  limit_ms >= 0 and can_add(bundles.sorted_by(bundle => -bundle.total_ms()), [], workers, limit_ms)
}

// Tries the first bundle with each busy worker and with one idle one, and then does the rest.
fn can_add(bundles: [Share], busy: [Share], workers: Size, limit_ms: Int) -> Bool {
  bundle = bundles.first() else return true
  for at in 0..min(busy.size + 1, workers) {
    var shares = copy busy
    shares.grow_to(at + 1, Share { ms: 0, fixtures: [] })
    shares[at].ms += bundle.ms
    for fixture in bundle.fixtures { shares[at].fixtures.push_unique(fixture) }
    if shares[at].total_ms() <= limit_ms and can_add(bundles[1..], shares, workers, limit_ms) {
      return true
    }
  }

  false
}
