// Improves a deal by gathering up a few hands at a time and dealing them again another way.
import random
import ./deal
import ./workload { Hand, Workload }

const max_hands_per_round = 4

// `effort` is about how many bundles and fixtures may be dealt again. It's a count and not a time,
// and the seed is fixed, because a slow machine has to arrive at the same plan as a fast one.
pub fn refine(work: Workload, edit hands: List<Hand>, effort: Int) {
  if hands.size < 2 { return }

  floor_ms = work.floor_ms(hands.size)
  var rng = random.new(1), spent = 0
  while spent < effort and workload.slowest_ms(hands) > floor_ms {
    picked = pick_hands(hands, edit rng)
    before = picked.map(at => hands[at])
    after = deal_again(work, before, edit rng)
    if cost(after) <= cost(before) {
      for at, hand in take after { hands[picked[at]] = hand }
    }

    // Finding the slowest hand is work too, though much less for each hand than dealing a bundle.
    spent += 1 + before.sum(hand => effort_to_deal(work, hand)) + hands.size / 64
  }
}

fn effort_to_deal(work: Workload, hand: Hand) -> Int {
  hand.bundles.sum(number => 1 + work.bundles[number].fixtures.size)
}

// The slowest hand matters most. After that, less setup leaves more room for later rounds.
fn cost(hands: [Hand]) -> (Int, Int) { (workload.slowest_ms(hands), hands.sum(hand => hand.ms)) }

// Half of the rounds work on the slowest hand, and the rest make room elsewhere.
fn pick_hands(hands: [Hand], edit rng: random.Rng) -> List<Size> {
  var picked = List<Size>()
  if rng.below(2) == 0 and hands.find_max_by(hand => hand.ms) is some(slowest) {
    picked.push(slowest)
  }

  count = min(2 + rng.below(max_hands_per_round - 1), hands.size)
  while picked.size < count { picked.push_unique(rng.below(hands.size)) }
  picked
}

// Deals the same bundles with a random target, and fixtures in a random order that favors slow
// ones.
fn deal_again(work: Workload, hands: [Hand], edit rng: random.Rng) -> List<Hand> {
  slowest_ms = workload.slowest_ms(hands)
  target_ms = slowest_ms - rng.below(1 + (slowest_ms >> (2 + rng.below(10))))
  large_ms = rng.below(1 + (slowest_ms >> rng.below(5)))

  bundles = hands.flat_map(hand => hand.bundles)
  var ranks = Map<Size, Int>()
  for number in bundles {
    for fixture in work.bundles[number].fixtures {
      _ = ranks.get_or_insert_by(fixture, () => -rng.below(1 + work.setup_ms[fixture]))
    }
  }

  // Longest first is a good order but not always the best, so a few bundles trade places.
  var order = deal.arrange(work, bundles, large_ms, fixtures => {
    fixtures.map(fixture => ranks[fixture]).sorted()
  })

  for _ in 0..min(rng.below(4), order.size) {
    order.swap(rng.below(order.size), rng.below(order.size))
  }

  deal.deal(work, order, hands.size, target_ms, :spread)
}
