// Looks for the fastest way to share out a workload. The same workload always gets the same answer.
import ./deal
import ./workload { Hand, Workload }

// Returns at most one hand for each worker, slowest first. None of them is empty.
pub fn best_hands(work: Workload, workers: Size) -> List<Hand> {
  require workers >= 1

  // With a worker for each bundle, nothing beats running each by itself.
  hands = if workers >= work.bundles.size {
    List.filled_by(work.bundles.size, at => Hand {
      bundles: [at],
      ms: work.alone_ms(work.bundles[at]),
    })
  } else {
    deal.first_deal(work, workers)
  }

  hands.filter(hand => not hand.bundles.is_empty()).sorted_by(hand => -hand.ms)
}
