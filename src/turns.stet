// Puts numbered tests in an order that lets each run after those that it waits for.
part proofs/turns

import ./indexes { is_less, range_of }

// Each of these waits for the next, and the last is the first again.
pub data Circle { tests: List<Size> }

// Returns each test's turn. `waits_for` lists, for each test, those that have to run before it.
pub fn assign(waits_for: [List<Size>]) -> List<Size> {
  proved require is_in_range(waits_for)
  claim never panics
  claim terminates
  claim if succeeds {
    result.size == waits_for.size and every test, earlier_tests in waits_for {
      every earlier in earlier_tests { result[earlier] < result[test] }
    }
  }

  claim if succeeds { result.all_distinct(turn => turn) }
  claim if succeeds {
    every a in 0..result.size {
      every b in 0..result.size {
        if is_only_wait(a, b, waits_for) { result[b] == result[a] + 1 }
      }
    }
  }

  claim if fails Circle { tests } { is_circle(tests, waits_for) }

  turn_of = take_turns(waits_for)
  if turn_of.find_where(turn => turn is none) is some(stuck) {
    fail Circle { tests: circle_behind(stuck, turn_of, waits_for) }
  }

  turn_of.map(turn => turn else never)
}

// A test is ready once all that it waits for have run. Next comes the lowest ready test that waited
// for the last one or, failing that, the lowest of all. So tests that no waits join can't change
// each other's order. A test that's in a circle, or waits for one, gets no turn.
fn take_turns(waits_for: [List<Size>]) -> List<Size?> {
  proved require is_in_range(waits_for)
  claim never panics
  claim terminates
  claim is_sound(result, waits_for), is_stuck(result, waits_for)
  claim follows_only_waits(result, waits_for)

  followers = followers_in(waits_for)
  var turn_of = List<Size?>.filled(waits_for.size, none), next_turn = 0

  // How many of a test's waits are known to be over.
  var met = List<Size>.filled(waits_for.size, 0)
  var ready = Heap<Size>(), following: Size? = none
  everything = range_of(waits_for.size)

  push_all(edit ready, ready_among(everything, turn_of, waits_for, edit met))
  loop {
    decreases (turn_of.count(turn => turn is none), ready.size)
    invariant is_sound(turn_of, waits_for), counts_waits_met(met, turn_of, waits_for)
    invariant next_turn == turn_of.count(turn => turn is not none)
    invariant every turn in turn_of {
      if turn is some(taken) { taken < next_turn }
    }

    invariant every each in ready.items() { is_ready(each, turn_of, waits_for) }
    invariant every each in 0..turn_of.size {
      if is_ready(each, turn_of, waits_for) and turn_of[each] is none { ready.items().has(each) }
    }

    invariant if following is some(each) {
      is_ready(each, turn_of, waits_for) and turn_of[each] is none
    }

    invariant every a in 0..turn_of.size {
      every b in 0..turn_of.size {
        if is_only_wait(a, b, waits_for) and turn_of[a] is some(turn) {
          turn_of[b] == turn + 1 or (next_turn == turn + 1 and following == b)
        }
      }
    }

    test = following else ready.pop(is_less) else break
    prove is_ready(test, turn_of, waits_for)

    // A test that followed another straight away was left in the heap.
    if turn_of[test] is not none { continue }

    spec before = turn_of
    turn_of[test] = next_turn
    next_turn += 1
    freed = ready_among(followers[test], turn_of, waits_for, edit met)
    prove every each in 0..turn_of.size {
      is_ready(each, turn_of, waits_for) == (is_ready(each, before, waits_for) or freed.has(each))
    }

    following = freed.min()
    prove if following is some(each) { freed.has(each) and followers[test].has(each) }
    prove every b in 0..turn_of.size {
      if is_only_wait(test, b, waits_for) { following == b }
    } by {
      if is_only_wait(test, b, waits_for) { prove waits_for[b][0] == test }
    }

    push_all(edit ready, freed)
  }

  turn_of
}

fn push_all(edit ready: Heap<Size>, tests: [Size]) {
  claim every test: Size {
    ready.items().has(test) == ((old ready).items().has(test) or tests.has(test))
  }

  for test in tests { ready.push(test, is_less) }
}

// For each test, those that wait for it.
fn followers_in(waits_for: [List<Size>]) -> List<List<Size>> {
  proved require is_in_range(waits_for)
  claim result.size == waits_for.size, is_in_range(result)
  claim every a in 0..result.size {
    every b in 0..result.size { result[a].has(b) == waits_for[b].has(a) }
  }

  var followers = List.filled(waits_for.size, List<Size>())
  for test, earlier_tests in waits_for {
    for done, earlier in earlier_tests {
      invariant every a in 0..followers.size {
        every b in 0..followers.size {
          followers[a].has(b)
            == ((b < test and waits_for[b].has(a)) or (b == test and earlier_tests[..done].has(a)))
        }
      }

      followers[earlier].push(test)
    }
  }

  followers
}

// Those of `tests` that are ready. With `met`, a wait that's over isn't looked at again.
fn ready_among(
  tests: [Size],
  turn_of: [Size?],
  waits_for: [List<Size>],
  edit met: List<Size>,
) -> List<Size> {
  proved require is_in_range(waits_for), counts_waits_met(met, turn_of, waits_for)
  proved require every test in tests { test < waits_for.size }
  claim never panics
  claim terminates
  claim counts_waits_met(met, turn_of, waits_for)
  claim every test: Size {
    result.has(test) == (tests.has(test) and is_ready(test, turn_of, waits_for))
  }

  var found = List<Size>()
  for test in tests {
    while waits_for[test].get(met[test]) is some(earlier) and turn_of[earlier] is not none {
      decreases waits_for[test].size - met[test]

      met[test] += 1
    }

    if met[test] == waits_for[test].size { found.push(test) }
  }

  found
}

// A test with no turn waits for another with none, so going from each to the next leads to a
// circle.
fn circle_behind(stuck: Size, turn_of: [Size?], waits_for: [List<Size>]) -> List<Size> {
  proved require is_in_range(waits_for), is_stuck(turn_of, waits_for)
  proved require stuck < turn_of.size and turn_of[stuck] is none
  claim never panics
  claim terminates
  claim is_circle(result, waits_for)

  var path = List<Size>(), depth_of = List<Size?>.filled(waits_for.size, none), test = stuck
  loop {
    decreases depth_of.count(depth => depth is none)
    invariant is_path(path + [test], waits_for)
    invariant every each, depth in depth_of {
      if depth is some(at) { path.get(at) == each }
    }

    if depth_of[test] is some(depth) { return path[depth..] + [test] }
    depth_of[test] = path.size
    path.push(test)
    test = waits_for[test].first_where(earlier => turn_of[earlier] is none) else never
  }
}

pub spec fn is_in_range(waits_for: [List<Size>]) -> Bool {
  every earlier_tests in waits_for {
    every earlier in earlier_tests { earlier < waits_for.size }
  }
}

pub spec fn is_circle(tests: [Size], waits_for: [List<Size>]) -> Bool {
  tests.size >= 2 and tests[0] == tests[tests.size - 1] and is_path(tests, waits_for)
}

pub spec fn is_path(tests: [Size], waits_for: [List<Size>]) -> Bool {
  (every test in tests { test < waits_for.size })
    and every at in 1..tests.size { waits_for[tests[at - 1]].has(tests[at]) }
}

// `second` waits for `first` alone, and no other test waits for `first`.
pub spec fn is_only_wait(first: Int, second: Int, waits_for: [List<Size>]) -> Bool {
  0 <= second < waits_for.size
    and waits_for[second].size > 0
    and every test, earlier_tests in waits_for {
      every earlier in earlier_tests { (earlier == first) == (test == second) }
    }
}
