// Writes a plan for people to read.
import ./advice { Advice }
import ./input { Name }
import ./plan { Plan, Shard }

pub fn text(plan: Plan, advice: Advice) -> Text {
  var out = ""
  width = milliseconds(plan.predicted_ms).size
  for at, shard in plan.shards { out.add(shard_text(shard, number: at + 1, width)) }

  workers = plan.shards.size.with_noun("worker", "workers")
  out.add("Predicted build time: {milliseconds(plan.predicted_ms)} on {workers}.\n")
  out.add("{advice_text(plan, advice)}\n")
  out
}

fn advice_text(plan: Plan, advice: Advice) -> Text {
  more = plan.shards.size + 1
  match advice {
    :helps(ms) => {
      saved = milliseconds(plan.predicted_ms - ms)
      "Another worker would help: {more} would take {milliseconds(ms)}, which saves {saved}."
    }
    :cannot_help(tests) =>
      "Another worker wouldn't help: {bundle_name(tests)} takes that long on a shard of its own."
    :no_faster_plan_found => "Another worker wouldn't help: no faster plan was found for {more}."
  }
}

fn bundle_name(tests: [Name]) -> Text {
  if tests.size == 1 {
    "the test \"{tests[0]}\""
  } else {
    "the chain that starts with \"{tests[0]}\""
  }
}

// `width` is that of the longest time in the plan.
fn shard_text(shard: Shard, number: Int, width: Size) -> Text {
  tests = shard.tests.size.with_noun("test", "tests")
  var out = "Shard {number}: {milliseconds(shard.predicted_ms)}, {tests}\n"
  for fixture in shard.fixtures {
    out.add(row("fixture", fixture.setup_ms, fixture.name, width))
  }

  for test in shard.tests {
    out.add(row(if test.is_new { "new test" } else { "test" }, test.ms, test.name, width))
  }

  out + "\n"
}

fn row(kind: Str, ms: Int, name: Str, width: Size) -> Text {
  "  {kind.pad_end(8)}  {milliseconds(ms).pad_start(width)}  {name}\n"
}

fn milliseconds(ms: Int) -> Text { "{ms.with_commas()} ms" }
