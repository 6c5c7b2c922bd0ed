// The terms that only the proofs about turns use.
part of turns

// No two tests have the same turn, and a test's turn is after those that it waits for.
spec fn is_sound(turn_of: [Size?], waits_for: [List<Size>]) -> Bool {
  turn_of.size == waits_for.size and every test, earlier_tests in waits_for {
    if turn_of[test] is some(turn) {
      (every other in 0..turn_of.size { other == test or turn_of[other] != turn })
        and every earlier in earlier_tests {
          turn_of.get(earlier) is some(some(before)) and before < turn
        }
    }
  }
}

spec fn is_stuck(turn_of: [Size?], waits_for: [List<Size>]) -> Bool {
  turn_of.size == waits_for.size and every test, earlier_tests in waits_for {
    if turn_of[test] is none {
      any earlier in earlier_tests { turn_of.get(earlier) is some(none) }
    }
  }
}

spec fn follows_only_waits(turn_of: [Size?], waits_for: [List<Size>]) -> Bool {
  every a in 0..turn_of.size {
    every b in 0..turn_of.size {
      if is_only_wait(a, b, waits_for) and turn_of[a] is some(turn) { turn_of[b] == turn + 1 }
    }
  }
}

spec fn is_ready(test: Int, turn_of: [Size?], waits_for: [List<Size>]) -> Bool {
  0 <= test < waits_for.size
    and every earlier in waits_for[test] { turn_of.get(earlier) is some(some(_)) }
}

// The waits that are counted as met are over.
spec fn counts_waits_met(met: [Size], turn_of: [Size?], waits_for: [List<Size>]) -> Bool {
  met.size == waits_for.size
    and turn_of.size == waits_for.size
    and every test, earlier_tests in waits_for {
      met[test] <= earlier_tests.size and every at, earlier in earlier_tests {
        if at < met[test] { turn_of.get(earlier) is some(some(_)) }
      }
    }
}
