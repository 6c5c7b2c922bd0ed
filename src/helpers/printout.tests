// Reads what the command prints for a suite, and has a plain model of that.
import json { Json }
import server/scenarios { run_command }
import /src/input { Fixture, Input, Name }
import ./model { model_fixtures, model_shard_ms, model_test_ms }

// The JSON output as README.md describes it.
pub data PrintedPlan is Json {
  predicted_ms: Int,
  another_worker: PrintedAdvice,
  shards: List<PrintedShard>,
}

pub data PrintedAdvice { helps: Bool, saves_ms: Int, bottleneck: List<Name>? = none }

pub data PrintedShard {
  shard: Int,
  predicted_ms: Int,
  fixtures: List<Fixture>,
  tests: List<PrintedTest>,
}

pub data PrintedTest { name: Name, predicted_ms: Int, is_new: Bool }

pub fn printed(options: Str, given: Input) -> Text {
  ran = run_command(options, input: json.encode(given))
  expect ran.exit_code == 0 and ran.stderr == ""
  ran.stdout
}

pub fn printed_plan(workers: Int, given: Input) -> PrintedPlan {
  json.decode_strict<PrintedPlan>(printed("-w {workers} --json", given))
}

pub fn expected_shard(number: Int, names: [Name], given: Input) -> PrintedShard {
  PrintedShard {
    shard: number,
    predicted_ms: model_shard_ms(given, names),
    fixtures: model_fixtures(given, names),
    tests: names.map(name => PrintedTest {
      name,
      predicted_ms: model_test_ms(given, name),
      is_new: given.tests.any(test => test.name == name and test.timings_ms.is_empty()),
    }),
  }
}

pub fn expected_text(whole: PrintedPlan) -> Text {
  width = whole.predicted_ms.with_commas().size
  var out = ""
  for shard in whole.shards {
    count = shard.tests.size.with_noun("test", "tests")
    out.add("Shard {shard.shard}: {shard.predicted_ms.with_commas()} ms, {count}\n")
    for each in shard.fixtures {
      out.add("  fixture   {each.setup_ms.with_commas().pad_start(width)} ms  {each.name}\n")
    }

    for test in shard.tests {
      kind = if test.is_new { "new test" } else { "test    " }
      out.add("  {kind}  {test.predicted_ms.with_commas().pad_start(width)} ms  {test.name}\n")
    }

    out.add("\n")
  }

  workers = whole.shards.size.with_noun("worker", "workers")
  out
    + "Predicted build time: {whole.predicted_ms.with_commas()} ms on {workers}.\nAnother worker {expected_advice(whole)}.\n"
}

fn expected_advice(whole: PrintedPlan) -> Text {
  more = whole.shards.size + 1
  saved_ms = whole.another_worker.saves_ms
  if whole.another_worker.helps {
    promised = (whole.predicted_ms - saved_ms).with_commas()
    return "would help: {more} would take {promised} ms, which saves {saved_ms.with_commas()} ms"
  }

  blamed =
    whole.another_worker.bottleneck else return "wouldn't help: no faster plan was found for {more}"
  if blamed.size == 1 {
    return "wouldn't help: the test \"{blamed[0]}\" takes that long on a shard of its own"
  }

  others = (blamed.size - 1).with_noun("test", "tests")
  "wouldn't help: \"{blamed[0]}\" and the {others} chained with it take that long on a shard of their own"
}
