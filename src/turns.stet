// Puts numbered tests in an order that lets each run after those that it waits for.
// graph's toposort does the same, but doesn't claim that it only fails if there's a circle.

// Each of these waits for the next, and the last is the first again.
pub data Circle { tests: List<Size> }

type Progress = unseen | on_path(depth: Size) | done(turn: Size)

// Returns each test's turn. `waits_for` lists, for each test, those that have to run before it.
pub fn assign(waits_for: [List<Size>]) -> List<Size> {
  proved require is_in_range(waits_for)
  claim never panics
  claim terminates
  claim if succeeds {
    result.size == waits_for.size and every test, earlier_tests in waits_for {
      every earlier in earlier_tests { result[earlier] < result[test] }
    }
  }

  claim if fails Circle { tests } {
    tests.size >= 2 and tests[0] == tests[tests.size - 1] and is_path(tests, waits_for)
  }

  var progress = List.filled(waits_for.size, Progress.unseen), next_turn = 0

  // How many of a test's waits are known to be over.
  var met = List<Size>.filled(waits_for.size, 0)
  for start in 0..waits_for.size {
    invariant is_sound(progress, met, next_turn, waits_for)
    invariant next_turn == progress.count(each => each is :done(_))
    invariant every each in 0..met.size { met[each] <= waits_for[each].size }
    invariant every test in 0..start { progress[test] is :done(_) }

    if progress[start] is :done(_) { continue }
    var path: List<Size> = [start]
    progress[start] = :on_path(0)
    while path.last() is some(test) {
      // Each round enters a test, meets one of its waits or finishes it.
      decreases (
        progress.count(each => each is :unseen),
        waits_for.sum(each => each.size) - met.sum(),
        path.size,
      )
      invariant next_turn == progress.count(each => each is :done(_))
      invariant is_path(path, waits_for)
      invariant every depth, each in path { progress[each] == :on_path(depth) }
      invariant every each, state in progress {
        if state is :on_path(depth) { path.get(depth) == each }
      }

      invariant every each in 0..start { progress[each] is :done(_) }
      invariant progress[start] is not :unseen

      earlier = waits_for[test].get(met[test]) else {
        progress[test] = :done(next_turn)
        next_turn += 1
        path.truncate(path.size - 1)
        continue
      }

      match progress[earlier] {
        :done(_) => met[test] += 1
        :on_path(depth) => fail Circle { tests: path[depth..] + [earlier] }
        :unseen => {
          progress[earlier] = :on_path(path.size)
          path.push(earlier)
        }
      }
    }
  }

  progress.map(each => if each is :done(turn) { turn } else { never })
}

pub spec fn is_in_range(waits_for: [List<Size>]) -> Bool {
  every earlier_tests in waits_for {
    every earlier in earlier_tests { earlier < waits_for.size }
  }
}

pub spec fn is_path(tests: [Size], waits_for: [List<Size>]) -> Bool {
  (every test in tests { test < waits_for.size })
    and every at in 1..tests.size { waits_for[tests[at - 1]].has(tests[at]) }
}

// The waits that are counted as met are over, and a test's turn is after those that it waits for.
spec fn is_sound(
  progress: [Progress],
  met: [Size],
  next_turn: Int,
  waits_for: [List<Size>],
) -> Bool {
  progress.size == waits_for.size
    and met.size == waits_for.size
    and every test, earlier_tests in waits_for {
      (every at, earlier in earlier_tests {
        if at < met[test] { progress.get(earlier) is some(:done(_)) }
      })
        and if progress[test] is :done(turn) {
          turn < next_turn and every earlier in earlier_tests {
            progress.get(earlier) is some(:done(before)) and before < turn
          }
        }
    }
}
