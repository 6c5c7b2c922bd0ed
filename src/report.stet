// Writes a plan for people to read.
import ./plan { Plan, Shard }

pub fn text(plan: Plan) -> Text {
  var out = ""
  width = milliseconds(plan.predicted_ms).size
  for at, shard in plan.shards { out.add(shard_text(shard, number: at + 1, width)) }

  workers = plan.shards.size.with_noun("worker", "workers")
  out.add("Predicted build time: {milliseconds(plan.predicted_ms)} on {workers}.\n")
  out
}

// `width` is that of the longest time in the plan.
fn shard_text(shard: Shard, number: Int, width: Size) -> Text {
  tests = shard.tests.size.with_noun("test", "tests")
  var out = "Shard {number}: {milliseconds(shard.predicted_ms)}, {tests}\n"
  for fixture in shard.fixtures {
    out.add(row("fixture", fixture.setup_ms, fixture.name, width))
  }

  for test in shard.tests {
    out.add(row(if test.is_new { "new test" } else { "test" }, test.ms, test.name, width))
  }

  out + "\n"
}

fn row(kind: Str, ms: Int, name: Str, width: Size) -> Text {
  "  {kind.pad_end(8)}  {milliseconds(ms).pad_start(width)}  {name}\n"
}

fn milliseconds(ms: Int) -> Text { "{ms.with_commas()} ms" }
