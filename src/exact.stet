// Finds the fastest deal of a small workload. A set of bundles is a number with a bit for each.
import ./workload { Hand, Workload }

// The time triples with each bundle.
pub const max_bundles = 14

// The fastest way to deal a set of bundles to some hands: its time, and what one of them gets.
data Split { slowest_ms: Int, first_hand: Int }

pub fn fastest_deal(work: Workload, hand_count: Size) -> List<Hand> {
  require work.bundles.size <= max_bundles, hand_count >= 1

  set_ms = time_every_set(work)

  // splits[n][set] is for n + 1 hands.
  var splits: List<List<Split>> = [
    List.filled_by(set_ms.size, set => Split { slowest_ms: set_ms[set], first_hand: set }),
  ]

  for n in 1..hand_count {
    splits.push(List.filled_by(set_ms.size, set => best_split(set, set_ms, splits[n - 1])))
  }

  var hands = List<Hand>(), left = set_ms.size - 1
  for row in reverse splits {
    set = row[left].first_hand
    hands.push(Hand { bundles: members(set), ms: set_ms[set] })
    left -= set
  }

  hands
}

// Tries giving each subset to one hand, and the rest to `other_hands`.
fn best_split(set: Int, set_ms: [Int], other_hands: [Split]) -> Split {
  var best = Split { slowest_ms: set_ms[set], first_hand: set }

  // Hands are alike, so of a subset and the rest, only the one with the top bundle is tried.
  var subset = set
  while subset > set - subset {
    slowest_ms = max(set_ms[subset], other_hands[set - subset].slowest_ms)
    if slowest_ms < best.slowest_ms { best = Split { slowest_ms, first_hand: subset } }
    subset = (subset - 1) & set
  }

  best
}

// How long each set of bundles takes on one shard.
fn time_every_set(work: Workload) -> List<Int> {
  var users = List.filled(work.setup_ms.size, 0)
  for number, bundle in work.bundles {
    for fixture in bundle.fixtures { users[fixture] |= 1 << number }
  }

  // A cost is paid once by a set that has any of its payers.
  var cost_by_payers = Map<Int, Int>()
  for number, bundle in work.bundles { cost_by_payers[1 << number] = bundle.ms }
  for fixture, payers in users {
    cost_by_payers.get_or_insert(payers, 0) += work.setup_ms[fixture]
  }

  costs = cost_by_payers.entry_list()
  List.filled_by(1 << work.bundles.size, set => {
    costs.sum(cost => if (cost.key & set) != 0 { cost.value } else { 0 })
  })
}

fn members(set: Int) -> List<Size> {
  var numbers = List<Size>()
  for number in 0..max_bundles {
    if (set & (1 << number)) != 0 { numbers.push(number) }
  }

  numbers
}
