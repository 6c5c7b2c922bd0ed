// Deals bundles to shards in one pass, sharing fixtures for as long as a shard has room.
import ./cluster { Clusters }
import ./indexes { range_of }
import ./workload { Bundle, Hand, Workload }

// In a first deal, a bundle is large if fewer than this many of it would fill an evenly loaded
// hand.
// It's a rule of thumb: such a bundle is hard to fit in late, and a smaller one does better beside
// the others that need its fixtures.
const large_per_hand = 4

// The search for a target stops when it's known to within one part in this many, or about 0.4%.
// Each halving costs a whole deal, and refining makes the small gains more cheaply.
const target_precision = 256

// Where a bundle goes if its fixtures have to be set up, and that costs the same on several hands.
pub type Style =
  | spread  // To the emptiest, which keeps unrelated fixtures apart.
  | pack    // To the fullest, which keeps neighbors in the order together.

// Puts bundles in the order to deal them. Those over `large_ms` go first, while there's still room
// for them. The rest are sorted by the `ranks` of their fixtures, and those with none go last, to
// fill the gaps.
pub fn arrange(
  work: Workload,
  bundles: [Size],
  large_ms: Int,
  ranks: fn([Size]) -> List<Int>,
) -> List<Size> {
  claim is_permutation(result, bundles)

  bundles.sorted_by(number => {
    bundle = work.bundles[number]
    if bundle.ms > large_ms { return (0, List<Int>(), -work.alone_ms(bundle)) }

    // The last rank puts a set of fixtures before its prefixes, which can then join it for free.
    (1, ranks(bundle.fixtures) + [Int.max_value()], -bundle.ms)
  })
}

// Gives each bundle in `order` to one of `hand_count` hands, trying to keep them within
// `target_ms`. A bundle that fits nowhere goes where it ends soonest, so every target gives a deal.
pub fn deal(
  work: Workload,
  order: [Size],
  hand_count: Size,
  target_ms: Int,
  style: Style,
) -> List<Hand> {
  require hand_count >= 1
  claim result.size == hand_count

  var hands = List.filled(hand_count, Hand {})
  var holders = Map<Size, List<Size>>()      // For each fixture, the hands that have paid for it.
  var added_ms = List.filled(hand_count, 0)  // What this bundle would add to each hand.
  for number in order {
    bundle = work.bundles[number]
    added_ms.fill(work.alone_ms(bundle))
    for fixture in bundle.fixtures {
      for holder in holders.get_or_insert(fixture, []) {
        added_ms[holder] -= work.setup_ms[fixture]
      }
    }

    chosen = choose_hand(bundle, hands, added_ms, target_ms, style)
    hands[chosen].bundles.push(number)
    hands[chosen].ms += added_ms[chosen]
    if added_ms[chosen] > bundle.ms {
      for fixture in bundle.fixtures { holders[fixture].push_unique(chosen) }
    }
  }

  hands
}

fn choose_hand(
  bundle: Bundle,
  hands: [Hand],
  added_ms: [Int],
  target_ms: Int,
  style: Style,
) -> Size {
  var chosen = 0, least = preference(bundle, hands[0].ms, added_ms[0], target_ms, style)
  for at in 1..hands.size {
    candidate = preference(bundle, hands[at].ms, added_ms[at], target_ms, style)
    if candidate < least { (chosen, least) = (at, candidate) }
  }

  chosen
}

// The hand with the least of these gets the bundle.
fn preference(
  bundle: Bundle,
  hand_ms: Int,
  added_ms: Int,
  target_ms: Int,
  style: Style,
) -> (Int, Int, Int) {
  overrun_ms = max(hand_ms + added_ms - target_ms, 0)

  // Filling the hands that have a fixture one by one leaves the others room for another fixture.
  prefers_fuller = not bundle.fixtures.is_empty() and (added_ms == bundle.ms or style is :pack)
  (overrun_ms, added_ms, if prefers_fuller { -hand_ms } else { hand_ms })
}

// The fastest of a few deals of the whole workload.
pub fn first_deal(work: Workload, hand_count: Size) -> List<Hand> {
  require hand_count >= 1
  claim result.size == hand_count

  everything = range_of(work.bundles.size)
  floor_ms = work.floor_ms(hand_count)
  longest_first = everything.sorted_by(number => -work.alone_ms(work.bundles[number]))
  var best = deal(work, longest_first, hand_count, floor_ms, :spread)

  large_ms = floor_ms / large_per_hand
  by_fixtures = arrange(work, everything, large_ms, workload.ranks_by_setup)
  try_targets(work, by_fixtures, hand_count, :spread, edit best)

  // If the slowest fixtures are needed all over the suite, that order scatters each package's
  // tests.
  clusters = Clusters(work)
  by_clusters = arrange(work, everything, large_ms, fixtures => clusters.ranks(fixtures))
  try_targets(work, by_clusters, hand_count, :pack, edit best)
  best
}

// Replaces `best` if a deal in this order is faster. A low target spreads the tests and repeats
// their fixtures, and a high one does the opposite, so this bisects for the lowest that's met.
fn try_targets(
  work: Workload,
  order: [Size],
  hand_count: Size,
  style: Style,
  edit best: List<Hand>,
) {
  require hand_count >= 1, best.size == hand_count
  claim best.size == old best.size

  var low_ms = work.floor_ms(hand_count), high_ms = workload.slowest_ms(best)
  while (high_ms - low_ms) * target_precision > high_ms {
    target_ms = (low_ms + high_ms) / 2
    hands = deal(work, order, hand_count, target_ms, style)
    ms = workload.slowest_ms(hands)
    if ms > target_ms { low_ms = target_ms + 1 }
    high_ms = min(high_ms, ms)
    if ms < workload.slowest_ms(best) { best = hands }
  }
}
