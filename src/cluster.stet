// Finds which fixtures go together, as one package's do, from the bundles that need them.
import ./indexes { range_of }
import ./workload { Workload }

// Both lists are indexed by fixture. Fixtures that go together have positions next to each other.
pub type Clusters { weights: List<F64>, positions: List<Int> }

pub fn Clusters.new(work: Workload) -> Clusters {
  weights = weigh(work)
  Clusters { weights, positions: line_up(weights.size, strongest_links(work, weights)) }
}

// Bundles that are sorted by this are grouped by their heaviest fixture, a cluster at a time.
pub fn Clusters.ranks(self, fixtures: [Size]) -> List<Int> {
  fixtures.sorted_by(fixture => -@weights[fixture]).map(fixture => @positions[fixture])
}

// How much it matters to keep a fixture's users together. Their count is squared, since with more
// of them each has a smaller share of the setup, and it's also less likely that one shard can take
// them all. So a database that's needed everywhere weighs little, though it's slow.
fn weigh(work: Workload) -> List<F64> {
  users = work.users()
  List.filled_by(users.size, fixture => {
    count = users[fixture].size
    if count == 0 { 0.0 } else { F64(work.setup_ms[fixture]) / F64(count) / F64(count) }
  })
}

// Each bundle links its heaviest fixture to its others. Linking every pair would be quadratic.
fn strongest_links(work: Workload, weights: [F64]) -> List<(Size, Size)> {
  var strengths = Map<(Size, Size), F64>()
  for bundle in work.bundles {
    heaviest = bundle.fixtures.max_by(fixture => weights[fixture]) else continue
    for other in bundle.fixtures {
      if other != heaviest {
        strengths.get_or_insert((heaviest, other), 0.0) += weights[other]
      }
    }
  }

  strengths.entry_list().sorted_by(link => -link.value).map(link => link.key)
}

// Returns each fixture's position. Each link in turn joins two lines of fixtures end to end, so a
// later link can't part what the earlier ones joined.
fn line_up(fixture_count: Size, links: [(Size, Size)]) -> List<Int> {
  var lines: List<List<Size>> = List.filled_by(fixture_count, fixture => [Size(fixture)])
  var line_of = range_of(fixture_count)
  for (a, b) in links {
    var longer = line_of[a], shorter = line_of[b]
    if longer == shorter { continue }
    if lines[longer].size < lines[shorter].size { swap(edit longer, edit shorter) }

    moved = replace(edit lines[shorter], [])
    for fixture in moved { line_of[fixture] = longer }
    lines[longer].append(moved)
  }

  var positions = List.filled(fixture_count, 0)
  for position, fixture in lines.flat_map(line => line) { positions[fixture] = position }
  positions
}
