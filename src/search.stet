// Looks for the fastest way to share out a workload. The same workload always gets the same answer.
import ./deal
import ./exact
import ./grid
import ./refine
import ./workload { Hand, Workload }

// How long to refine a deal for. At the most, that's a fraction of a second on a usual suite.
const effort_per_bundle = 4000
const max_effort = 4_000_000

// Returns at most one hand for each worker. Some may be empty, if that's no slower.
pub fn best_hands(work: Workload, workers: Size) -> List<Hand> {
  require workers >= 1

  if workers >= work.bundles.size { one_each(work) } else { share(work, workers) }
}

// With a worker for each bundle, nothing beats running each by itself.
fn one_each(work: Workload) -> List<Hand> {
  List.filled_by(work.bundles.size, at => Hand {
    bundles: [at],
    ms: work.alone_ms(work.bundles[at]),
  })
}

fn share(work: Workload, workers: Size) -> List<Hand> {
  var hands = deal.first_deal(work, workers)
  if work.bundles.size <= exact.max_bundles {
    // On a tie the first deal is kept, since it also takes care over the shards that aren't
    // slowest.
    fastest = exact.fastest_deal(work, workers)
    return if workload.slowest_ms(fastest) < workload.slowest_ms(hands) { fastest } else { hands }
  }

  refine.refine(work, edit hands, effort: min(work.bundles.size * effort_per_bundle, max_effort))

  // This comes last, so that it can only replace the refined deal with a faster one.
  grid.try_rectangles(work, workers, edit hands)
  hands
}
