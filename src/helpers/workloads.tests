// Generated workloads, and a plain model to judge a deal by.
import /src/workload { Bundle, Hand, Workload }

pub type Short = Int where 0 <= it <= 50
pub type HandCount = Int where 1 <= it <= 4

// With only three fixtures, bundles often share one.
pub data SampleBundle { ms: Short, needs: [Bool; 3] }
pub data Sample { setup_ms: [Short; 3], bundles: List<SampleBundle> }

pub fn Sample.workload(self, max_bundles: Size) -> Workload {
  fixtures: List<Size> = [0, 1, 2]
  Workload {
    setup_ms: @setup_ms.map(ms => ms + 1),
    bundles: @bundles.first_items(max_bundles).map(bundle => Bundle {
      ms: bundle.ms,
      fixtures: fixtures.filter(fixture => bundle.needs[fixture]),
    }),
  }
}

pub fn copies(count: Size, ms: Int, fixtures: List<Size>) -> List<Bundle> {
  List.filled(count, Bundle { ms, fixtures })
}

pub fn model_ms(work: Workload, bundles: [Size]) -> Int {
  var total = bundles.sum(number => work.bundles[number].ms)
  for fixture, setup_ms in work.setup_ms {
    if bundles.any(number => work.bundles[number].fixtures.has(fixture)) { total += setup_ms }
  }

  total
}

// True if every bundle is dealt once, and each hand's time is right.
pub fn is_sound(work: Workload, hands: [Hand]) -> Bool {
  dealt = hands.flat_map(hand => hand.bundles).sorted()
  dealt == List.filled_by(work.bundles.size, number => Size(number))
    and hands.all(hand => hand.ms == model_ms(work, hand.bundles))
}

// Tries every way to give each bundle a hand.
pub fn fastest_ms(work: Workload, hand_count: Size) -> Int {
  var fastest = Int.max_value()
  for way in 0..hand_count.pow(work.bundles.size) {
    var hands = List.filled(hand_count, List<Size>())
    for number in 0..work.bundles.size {
      hands[way / hand_count.pow(number) % hand_count].push(number)
    }

    fastest = min(fastest, hands.map(hand => model_ms(work, hand)).max() else 0)
  }

  fastest
}
