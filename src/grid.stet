// Deals a grid of fixtures in rectangles, so that each hand sets up only a few rows and columns.
// Dealing a bundle at a time can't find those, since it fills a whole row before it starts another.
//
// This also handles packages whose tests need nearly free fixtures that other packages share, such
// as data files. The packages' fixtures are then the rows and the files the columns. Repeating a
// column costs so little that the likeliest cuts part as few packages as they can.
import ./axes { Axis }
import ./indexes { is_less, range_of }
import ./workload { Hand, Workload }

// About how many bundles may be put in order, each way around. A small grid gets more tries, since
// a row more or less in a rectangle matters more there.
const effort = 200_000

// The rows are divided among some bands, and each band's columns among some groups.
data Cut { bands: Size, groups: Size }

// Replaces `best` if a deal in rectangles is faster.
pub fn try_rectangles(work: Workload, hand_count: Size, edit best: List<Hand>) {
  (rows, columns) = axes.find(work) else return
  try_cuts(work, rows, columns, hand_count, edit best)
  try_cuts(work, columns, rows, hand_count, edit best)
}

fn try_cuts(work: Workload, rows: Axis, columns: Axis, hand_count: Size, edit best: List<Hand>) {
  by_column = range_of(work.bundles.size).sorted_by(at => (columns.line_of[at], rows.line_of[at]))
  cuts = likeliest_first(rows, columns, hand_count)
  for cut in cuts.first_items(effort.ceil_div(work.bundles.size)) {
    // A row's tests are shared among its band's hands, but each of those pays for its fixture.
    band_of = divide(rows.lines.map(row => row.setup_ms + row.ms.ceil_div(cut.groups)), cut.bands)
    var bands = List.filled(cut.bands, List<Size>())
    for number in by_column { bands[band_of[rows.line_of[number]]].push(number) }

    var order = List<Size>()
    for at, band in bands {
      grouped = in_groups(work, band, columns, cut.groups)

      // Every other band runs backward, so a hand that spans two tends to stay in the same columns.
      order.append(if at % 2 == 0 { grouped } else { grouped.reversed() })
    }

    try_order(work, order, hand_count, edit best)
  }
}

// Puts a band's bundles, which are sorted by column, in order of their columns' groups.
fn in_groups(work: Workload, band: [Size], columns: Axis, groups: Size) -> List<Size> {
  pieces = band.chunks_by(number => columns.line_of[number])
  group_of = divide(
    pieces.map(piece => {
      columns.lines[columns.line_of[piece[0]]].setup_ms
        + piece.sum(number => work.bundles[number].ms)
    }),
    groups,
  )

  range_of(pieces.size).sorted_by(at => group_of[at]).flat_map(at => pieces[at])
}

// Each cut is judged by its largest rectangle, as if all the rows were alike, and all the columns.
fn likeliest_first(rows: Axis, columns: Axis, hand_count: Size) -> List<Cut> {
  rows_ms = F64(rows.lines.sum(line => line.setup_ms))
  columns_ms = F64(columns.lines.sum(line => line.setup_ms))
  tests_ms = F64(rows.lines.sum(line => line.ms))
  cuts = List.filled_by(min(rows.lines.size, hand_count), at => Cut {
    bands: at + 1,
    groups: min(hand_count / (at + 1), columns.lines.size),
  })

  cuts.sorted_by(cut => {
    (height, width) = (largest_share(rows, cut.bands), largest_share(columns, cut.groups))
    height * rows_ms + width * columns_ms + height * width * tests_ms
  })
}

fn largest_share(axis: Axis, parts: Size) -> F64 {
  F64(axis.lines.size.ceil_div(parts)) / F64(axis.lines.size)
}

// Returns each line's part. The longest line goes first, and each goes to the shortest part.
fn divide(line_ms: [Int], parts: Size) -> List<Size> {
  var shortest = Heap.of(List.filled_by(parts, part => (0, Size(part))), is_less)
  var part_of = List<Size>.filled(line_ms.size, 0)
  for line in range_of(line_ms.size).sorted_by(line => -line_ms[line]) {
    (ms, part) = shortest.pop(is_less) else never
    part_of[line] = part
    shortest.push((ms + line_ms[line], part), is_less)
  }

  part_of
}

// Replaces `best` if cutting this order into runs is faster. It finds the fastest runs there are,
// so they're no slower than the rectangles that the order was made from.
fn try_order(work: Workload, order: [Size], hand_count: Size, edit best: List<Hand>) {
  var low_ms = 0, target_ms = workload.slowest_ms(best) - 1
  while low_ms <= target_ms {
    if fill(work, order, hand_count, target_ms) is some(hands) {
      best = hands
    } else {
      low_ms = target_ms + 1
    }

    target_ms = (low_ms + workload.slowest_ms(best) - 1).floor_div(2)
  }
}

// Fills one hand after another up to `target_ms`. Returns none if there aren't enough hands.
fn fill(work: Workload, order: [Size], hand_count: Size, target_ms: Int) -> List<Hand>? {
  var hands = List.filled(hand_count, Hand {}), at = 0
  var last_payer = List.filled(work.setup_ms.size, -1)
  for number in order {
    bundle = work.bundles[number]
    var added_ms = bundle.ms
    for fixture in bundle.fixtures {
      if last_payer[fixture] != at { added_ms += work.setup_ms[fixture] }
    }

    if hands[at].ms + added_ms > target_ms {
      at += 1
      added_ms = work.alone_ms(bundle)
      if at == hand_count or added_ms > target_ms { return none }
    }

    hands[at].bundles.push(number)
    hands[at].ms += added_ms
    for fixture in bundle.fixtures { last_payer[fixture] = at }
  }

  hands
}
