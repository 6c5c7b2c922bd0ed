// Says whether another worker would help, by planning the suite for one more.
import ./input { Input, Name }
import ./plan { Plan, plan_for }

pub type Advice =
  | helps(predicted_ms: Int)
  | cannot_help(bottleneck: List<Name>)
  | no_faster_plan_found

// `current` is the plan for `given`.
pub fn advise(given: Input, current: Plan) -> Advice {
  // The time that's promised is the one that asking for another worker gives.
  claim if succeeds {
    plan_for(given, current.shards.size + 1) returns larger
      and (result is :helps(_)) == (larger.predicted_ms < current.predicted_ms)
      and if result is :helps(ms) { ms == larger.predicted_ms }
  }

  // The tests that are blamed are the plan's bottleneck, which no count of workers can beat.
  claim if succeeds and result is :cannot_help(tests) { current.bottleneck == tests }

  larger_ms = plan_for(given, current.shards.size + 1).predicted_ms
  if larger_ms < current.predicted_ms { return :helps(larger_ms) }
  if current.bottleneck is some(tests) { :cannot_help(tests) } else { :no_faster_plan_found }
}
