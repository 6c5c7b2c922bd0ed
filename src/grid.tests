import random
import ./deal
import ./helpers/workloads { is_sound }
import ./input
import ./workload { Bundle }

type Side = Size where 2 <= it <= 6
type UpTo12 = Size where 1 <= it <= 12

fn even_grid(rows: Size, columns: Size, setup_ms: Int, cell_ms: Int) -> Workload {
  Workload {
    setup_ms: List.filled(rows + columns, setup_ms),
    bundles: List.filled_by(rows * columns, at => Bundle {
      ms: cell_ms,
      fixtures: [at / columns, rows + at % columns],
    }),
  }
}

// Starts from a deal in which one hand has everything.
fn in_rectangles(work: Workload, hand_count: Size) -> List<Hand> {
  var hands = deal.first_deal(work, 1)
  hands.grow_to(hand_count, Hand {})
  try_rectangles(work, hand_count, edit hands)
  expect hands.size == hand_count and is_sound(work, hands)
  hands
}

test "an even grid is dealt no slower than in any rectangles of one size" (
  rows: Side,
  columns: Side,
  hand_count: UpTo12,
) {
  cell_ms = each(1, 20, 500)
  dealt_ms = workload.slowest_ms(in_rectangles(even_grid(rows, columns, 100, cell_ms), hand_count))
  for height in 1..=rows {
    for width in 1..=columns {
      if rows.ceil_div(height) * columns.ceil_div(width) <= hand_count {
        expect dealt_ms <= (height + width) * 100 + height * width * cell_ms
      }
    }
  }
}

test "a grid whose times add up to nearly the limit is dealt" {
  ms = input.max_ms / 24
  expect workload.slowest_ms(in_rectangles(even_grid(4, 4, ms, ms), 4)) == 8 * ms
}

test "a ragged grid's deal stays sound, and is only replaced by a faster one" (
  seed: u64,
  hand_count: UpTo12,
) {
  var rng = random.new(seed), work = even_grid(5, 5, 0, 0)
  work.setup_ms = work.setup_ms.map(_ => 1 + rng.below(100))
  work.bundles.retain(_ => rng.below(5) > 0)
  for edit bundle in work.bundles {
    bundle.ms = 1 + rng.below(50)
    if rng.below(10) == 0 { bundle.fixtures.clear() }
    if rng.below(10) == 0 { bundle.fixtures.push_unique(rng.below(10)) }
    bundle.fixtures.sort()
  }

  first = deal.first_deal(work, hand_count)
  var hands = copy first
  try_rectangles(work, hand_count, edit hands)
  expect hands.size == hand_count and is_sound(work, hands)
  expect hands == first or workload.slowest_ms(hands) < workload.slowest_ms(first)
}
