// Finds two kinds of fixture that cut across each other, such as browsers and modules. They're the
// rows and the columns of a grid, in which each bundle has a cell.
import ./indexes { is_less, range_of }
import ./workload { Workload }

// A row or a column: its fixture's setup, and the time of the bundles in it.
pub data Line { setup_ms: Int, ms: Int = 0 }

// `line_of` is indexed by bundle. Bundles that need none of these fixtures have a line too.
pub data Axis { lines: List<Line>, line_of: List<Size> }

// The two kinds that have the most setup to spare by dividing their fixtures among the hands.
pub fn find(work: Workload) -> (Axis, Axis)? {
  users = work.users()
  kinds = kinds_of(work, users).filter(kind => kind.size > 1).sorted_by(kind => {
    setups = kind.map(fixture => work.setup_ms[fixture])
    (setups.max() else never) - setups.sum()
  })

  [first, second, ..] = kinds else return none
  (Axis(work, first, users), Axis(work, second, users))
}

// Sorts fixtures into kinds, so that no bundle needs two of a kind. Each joins the first kind that
// it can. One that can join none of 64 is left out.
fn kinds_of(work: Workload, users: [List<Size>]) -> List<List<Size>> {
  var kinds = List.filled(64, List<Size>())
  var kinds_needed = List.filled(work.bundles.size, u64(0))  // Each bundle has a bit for each kind.
  for fixture in neighbors_first(work, users) {
    var taken: u64 = 0
    for user in users[fixture] { taken |= kinds_needed[user] }

    kind = (~taken).trailing_zeros()
    if kind == kinds.size { continue }
    kinds[kind].push(fixture)
    for user in users[fixture] { kinds_needed[user] |= u64(1) << kind }
  }

  kinds
}

// Orders the fixtures so that each shares a bundle with an earlier one, where it can. Otherwise a
// row and a column whose cell is empty could pass for one kind. The rarest go first, since one
// that's needed all over the suite says nothing about its neighbors.
fn neighbors_first(work: Workload, users: [List<Size>]) -> List<Size> {
  var order = List<Size>()
  var reached = Heap<(Size, Size)>()  // Each is a count of users, and their fixture.
  var is_reached = List.filled(users.size, false), is_seen = List.filled(work.bundles.size, false)
  for start in range_of(users.size).sorted_by(fixture => users[fixture].size) {
    if is_reached[start] or users[start].is_empty() { continue }

    is_reached[start] = true
    reached.push((users[start].size, start), is_less)
    while reached.pop(is_less) is some((_, fixture)) {
      order.push(fixture)
      for user in users[fixture] {
        if replace(edit is_seen[user], true) { continue }
        for other in work.bundles[user].fixtures {
          if not replace(edit is_reached[other], true) {
            reached.push((users[other].size, other), is_less)
          }
        }
      }
    }
  }

  order
}

fn Axis.new(work: Workload, kind: [Size], users: [List<Size>]) -> Axis {
  var lines = kind.map(fixture => Line { setup_ms: work.setup_ms[fixture] })
  var line_of = List<Size>.filled(work.bundles.size, kind.size)
  for line, fixture in kind {
    for user in users[fixture] { line_of[user] = line }
  }

  if line_of.has(kind.size) { lines.push(Line { setup_ms: 0 }) }
  for number, bundle in work.bundles { lines[line_of[number]].ms += bundle.ms }
  Axis { lines, line_of }
}
