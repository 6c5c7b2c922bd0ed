// Writes a plan for people, for a test runner or for other programs to read.
import json { Json }
import ./advice { Advice }
import ./input { Fixture, Name }
import ./plan { Plan, Shard }

pub fn text(plan: Plan, advice: Advice) -> Text {
  var out = ""
  width = milliseconds(plan.predicted_ms).size
  for at, shard in plan.shards { out.add(shard_text(shard, number: at + 1, width)) }

  workers = plan.shards.size.with_noun("worker", "workers")
  out.add("Predicted build time: {milliseconds(plan.predicted_ms)} on {workers}.\n")
  out.add("{advice_text(plan, advice)}\n")
  out
}

fn advice_text(plan: Plan, advice: Advice) -> Text {
  more = plan.shards.size + 1
  match advice {
    :helps(ms) => {
      saved = milliseconds(plan.predicted_ms - ms)
      "Another worker would help: {more} would take {milliseconds(ms)}, which saves {saved}."
    }
    :cannot_help(tests) => "Another worker wouldn't help: {blame(tests)}."
    :no_faster_plan_found => "Another worker wouldn't help: no faster plan was found for {more}."
  }
}

// Several tests aren't called a chain, since they may be from many chains that share a test.
fn blame(tests: [Name]) -> Text {
  if tests.size == 1 {
    return "the test \"{tests[0]}\" takes that long on a shard of its own"
  }

  others = (tests.size - 1).with_noun("test", "tests")
  "\"{tests[0]}\" and the {others} chained with it take that long on a shard of their own"
}

// `width` is that of the longest time in the plan.
fn shard_text(shard: Shard, number: Int, width: Size) -> Text {
  tests = shard.tests.size.with_noun("test", "tests")
  var out = "Shard {number}: {milliseconds(shard.predicted_ms)}, {tests}\n"
  for fixture in shard.fixtures {
    out.add(row("fixture", fixture.setup_ms, fixture.name, width))
  }

  for test in shard.tests {
    out.add(row(if test.is_new { "new test" } else { "test" }, test.ms, test.name, width))
  }

  out + "\n"
}

fn row(kind: Str, ms: Int, name: Str, width: Size) -> Text {
  "  {kind.pad_end(8)}  {milliseconds(ms).pad_start(width)}  {name}\n"
}

fn milliseconds(ms: Int) -> Text { "{ms.with_commas()} ms" }

pub fn test_names(shard: Shard) -> Text {
  claim lists_tests(result, shard)

  var out = ""
  for test in shard.tests {
    proof adding_a_line(out, test.name)
    out.add("{test.name}\n")
  }

  out
}

// Cutting `output` at its line breaks gives the shard's tests in order, and nothing after the last.
pub spec fn lists_tests(output: [u8], shard: Shard) -> Bool {
  output.parts('\n') == shard.tests.map(test => test.name.bytes) + [[]]
}

proof fn adding_a_line(lines: [u8], line: [u8]) {
  require lines.size == 0 or lines[lines.size - 1] == '\n', not line.has('\n')
  claim (lines + line + ['\n']).parts('\n')
    == lines.parts('\n')[..lines.parts('\n').size - 1] + [line, []]
}

// These are apart from the plan's own types, so that a change to those can't change the output.
data PlanJson is Json { predicted_ms: Int, another_worker: AdviceJson, shards: List<ShardJson> }
data AdviceJson { helps: Bool, saves_ms: Int, bottleneck: List<Name>? = none }
data ShardJson { shard: Int, predicted_ms: Int, fixtures: List<Fixture>, tests: List<TestJson> }
data TestJson { name: Name, predicted_ms: Int, is_new: Bool }

pub fn json_text(plan: Plan, advice: Advice) -> Text {
  claim is_json_of(result, plan, advice)

  another_worker = match advice {
    :helps(ms) => AdviceJson { helps: true, saves_ms: plan.predicted_ms - ms }
    :cannot_help(tests) => AdviceJson { helps: false, saves_ms: 0, bottleneck: tests }
    :no_faster_plan_found => AdviceJson { helps: false, saves_ms: 0 }
  }

  shards = List.filled_by(plan.shards.size, at => shard_json(plan.shards[at], number: at + 1))
  json.encode(PlanJson { predicted_ms: plan.predicted_ms, another_worker, shards }) + "\n"
}

fn shard_json(shard: Shard, number: Int) -> ShardJson {
  ShardJson {
    shard: number,
    predicted_ms: shard.predicted_ms,
    fixtures: shard.fixtures,
    tests: shard.tests.map(test => TestJson {
      name: test.name,
      predicted_ms: test.ms,
      is_new: test.is_new,
    }),
  }
}

pub spec fn is_json_of(output: [u8], plan: Plan, advice: Advice) -> Bool {
  any written: PlanJson {
    json.means(output, written)
      and tells_plan(written, plan)
      and tells_advice(written.another_worker, plan, advice)
  }
}

spec fn tells_plan(written: PlanJson, plan: Plan) -> Bool {
  written.predicted_ms == plan.predicted_ms
    and written.shards.size == plan.shards.size
    and every at, shard in written.shards {
      shard.shard == at + 1
        and shard.predicted_ms == plan.shards[at].predicted_ms
        and shard.fixtures == plan.shards[at].fixtures
        and shard.tests.map(test => (test.name, test.predicted_ms, test.is_new))
          == plan.shards[at].tests.map(test => (test.name, Int(test.ms), test.is_new))
    }
}

spec fn tells_advice(written: AdviceJson, plan: Plan, advice: Advice) -> Bool {
  written.helps == (advice is :helps(_))
    and written.saves_ms == (if advice is :helps(ms) { plan.predicted_ms - ms } else { 0 })
    and if advice is :cannot_help(tests) {
      written.bottleneck == tests
    } else {
      written.bottleneck is none
    }
}
