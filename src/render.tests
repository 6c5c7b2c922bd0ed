import ./helpers/inputs { SampleInput }
import ./helpers/model { model_bundles, model_shard_ms }
import ./helpers/workloads { HandCount }
import ./input { Input }

// The sets of tests that a user could take these words to mean.
fn readings(words: Str, given: Input) -> List<List<Name>> {
  var meanings = List<List<Name>>()
  for bundle in model_bundles(given) {
    others = (bundle.size - 1).with_noun("test", "tests")
    for name in bundle {
      if words.contains("the test \"{name}\"") { meanings.push([name]) }
      if words.contains("\"{name}\" and the {others} chained with it") { meanings.push(bundle) }
    }
  }

  meanings
}

test "whatever the advice blames takes the whole time, as a user would read it" (
  sample: SampleInput,
  workers: HandCount,
) {
  given = sample.input()
  planned = plan.plan_for(given, workers)
  advised = advice.advise(given, planned)
  if advised is not :cannot_help(_) { return }

  meanings = readings(advice_text(planned, advised), given)
  expect meanings.map(names => model_shard_ms(given, names)) == [planned.predicted_ms]
}
