// The suite as its file describes it, and the one order that the planner sees it in.
import json { Json }

// The largest whole number that every JSON reader keeps exact. It's about 285,000 years.
pub const max_ms = (1 << 53) - 1

pub type Milliseconds = Int where 0 <= it <= max_ms

// Names are printed one to a line, so a line break in one would look like two tests.
pub type Name = Text
  where is_name(it), "must not be empty or contain a control character",
    not has_unicode_line_break(it), "must not contain a line break"

fn is_name(text: Str) -> Bool {
  not text.is_empty() and text.bytes.all(byte => byte >= ' ' and byte != 0x7f)
}

// These are the line breaks that aren't ASCII control characters.
fn has_unicode_line_break(text: Str) -> Bool {
  text.contains("\u{85}") or text.contains("\u{2028}") or text.contains("\u{2029}")
}

pub data Fixture { name: Name, setup_ms: Milliseconds }
pub data Test { name: Name, timings_ms: List<Milliseconds> = [], fixtures: List<Name> = [] }

// The names of tests that have to run on one worker, in this order.
pub type Chain = List<Name>

pub data Input { fixtures: List<Fixture> = [], tests: List<Test>, chains: List<Chain> = [] }

pub Fixture is Ordered
pub Input is Json

// Unknown fields are refused, because a misspelled "chains" would otherwise split a chain.
pub fn parse(source: [u8]) -> Input {
  claim if succeeds { is_written_in(source, result) }
  claim every given: Input {
    if is_written_in(source, given) { succeeds and result == given }
  }

  json.decode_strict<Input>(source)
}

// A byte-order mark at the start is skipped.
spec fn is_written_in(source: [u8], given: Input) -> Bool {
  is_utf8(json.unmarked(source)) and json.means_strictly(json.unmarked(source), given)
}

// Sorts every list whose order has no meaning, which is all but the inside of a chain.
pub fn Input.normalized(self) -> Input {
  claim is_permutation(result.fixtures, @fixtures), is_permutation(result.chains, @chains)
  claim is_permutation(result.tests, @tests.map(test => test.normalized()))

  Input {
    fixtures: @fixtures.sorted(),
    tests: sorted_by_name(@tests.map(test => test.normalized())),
    chains: @chains.sorted(),
  }
}

pub fn Test.normalized(self) -> Test {
  Test { name: @name, timings_ms: @timings_ms.sorted(), fixtures: @fixtures.sorted() }
}

fn sorted_by_name(tests: [Test]) -> List<Test> { tests.sorted_by(test => test.name[..]) }

spec fn is_shuffled_test(a: Test, b: Test) -> Bool {
  a.name == b.name
    and is_permutation(a.timings_ms, b.timings_ms)
    and is_permutation(a.fixtures, b.fixtures)
}

// True if `b` is `a` with its lists in other orders. `moved` has a's tests in b's order.
pub spec fn is_shuffle(a: Input, b: Input, moved: [Test]) -> Bool {
  is_permutation(a.fixtures, b.fixtures)
    and is_permutation(a.chains, b.chains)
    and is_permutation(a.tests, moved)
    and moved.size == b.tests.size
    and every at in 0..moved.size { is_shuffled_test(moved[at], b.tests[at]) }
}

// A suite that lists a test twice has no plan in any order, so it's left out.
pub proof fn normalizing_undoes_a_shuffle(a: Input, b: Input, moved: [Test]) {
  require is_shuffle(a, b, moved), a.tests.all_distinct(test => test.name)

  claim identical(a.normalized(), b.normalized())

  prove every at in 0..moved.size { identical(moved[at].normalized(), b.tests[at].normalized()) }
  prove identical(moved.map(test => test.normalized()), b.tests.map(test => test.normalized()))

  permutation_map(a.tests, moved, test => test.normalized())
  fixtures_sort_alike(a.fixtures, b.fixtures)
  chains_sort_alike(a.chains, b.chains)
  prove a.tests.map(test => test.normalized()).all_distinct(test => test.name)
  tests_sort_alike(a.tests.map(test => test.normalized()), b.tests.map(test => test.normalized()))
}

proof fn fixtures_sort_alike(a: [Fixture], b: [Fixture]) {
  require is_permutation(a, b)
  claim identical(a.sorted(), b.sorted())
}

proof fn chains_sort_alike(a: [Chain], b: [Chain]) {
  require is_permutation(a, b)
  claim identical(a.sorted(), b.sorted())

  spec sorted = b.sorted()
  prove every at in 1..sorted.size {
    sorted[at - 1] < sorted[at] or identical(sorted[at - 1], sorted[at])
  } by {
    chains_never_tie(sorted[at - 1], sorted[at])
  }

  permutation_sorted(a.sorted(), b.sorted(), (x, y) => x < y)
}

proof fn chains_never_tie(a: Chain, b: Chain) { claim a < b or b < a or identical(a, b) }

proof fn tests_sort_alike(a: [Test], b: [Test]) {
  require is_permutation(a, b), a.all_distinct(test => test.name)
  claim identical(sorted_by_name(a), sorted_by_name(b))
}
