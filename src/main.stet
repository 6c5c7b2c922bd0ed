// shard-plan --workers N [--shard K | --json] [--reports PATH]... [--report-name PATTERN]
//   [--failed-first] [FILE]
import cli
import io
import json
import system
import ./advice
import ./chains
import ./history { History, Report }
import ./input { Input }
import ./pattern { Pattern }
import ./plan { Plan }
import ./priority
import ./render
import ./report_files
import ./suite
import ./validity

// Each worker gets a shard, even an empty one, so a mistyped count could otherwise fill the memory.
type Workers = Int where 1 <= it <= 1_000_000

// Divides a test suite among parallel workers. The suite is JSON, in FILE or on standard input.
data Options {
  file: cli.FileOrDash?,
  workers: Workers,              // how many workers will run the suite
  shard: Workers?,               // print only the names of shard K's tests, one to a line
  json: Bool,                    // print the plan as JSON
  reports: List<cli.File>,       // take timings from a JUnit XML report, or a folder of them
  report_name: pattern.Source?,  // a case's test name (default: {classname}.{name})
  failed_first: Bool,            // start each shard with the tests that failed in the reports
}
  where (shard else 1) <= workers, "--shard is more than --workers",
    shard is none or not json, "--shard and --json can't be used together",
    report_name is none or not reports.is_empty(), "--report-name needs --reports",
    not failed_first or not reports.is_empty(), "--failed-first needs --reports"

Options is cli.Cli {
  file as "FILE",
  workers as "-w --workers N",
  shard as "--shard K",
  reports as "--reports PATH",
  report_name as "--report-name PATTERN"
}

fn Options.naming(self) -> Pattern { Pattern(@report_name else pattern.usual) }

const invalid_input = 1
const unreadable_input = 2
const lost_output = 3

// The suite to plan, and the reports' part in it.
data Loaded { given: Input, past: History }

// `summary` is for standard error, if reports were asked for.
data Output { text: Text, summary: Text }

fn load(source: [u8], reports: [Report], options: Options) -> Loaded {
  claim succeeds
    == (input.parse(source) returns typed and History(reports, options.naming(), typed) returns _)

  // Reports only add timings to the suite.
  claim if succeeds {
    input.parse(source) returns typed
      and History(reports, options.naming(), typed) returns past
      and history.is_typed_in(result.given, typed, past.timings)
  }

  claim if reports.is_empty() and input.parse(source) returns typed {
    succeeds and result.given == typed
  }

  typed = input.parse(source)
  past = History(reports, options.naming(), typed)
  Loaded { given: history.with_timings(typed, past.timings), past }
}

// The plan and its order are made from what's loaded, so they're the same too.
pub proof fn same_reports_load_alike(source: [u8], a: [Report], b: [Report], options: Options) {
  require history.are_same_reports(a, b)

  claim if load(source, a, options) returns loaded {
    if load(source, b, options) returns other { identical(other, loaded) }
  }

  if input.parse(source) returns typed {
    history.same_reports_give_the_same_history(a, b, options.naming(), typed)
  }
}

fn output_for(source: [u8], reports: [Report], options: Options) -> Output {
  // Input that loads is only refused if it isn't a valid suite.
  claim succeeds
    == (load(source, reports, options) returns loaded and validity.is_valid(loaded.given))

  // Each worker's list, and the JSON, come from the one plan that the suite has.
  claim if succeeds {
    load(source, reports, options) returns loaded
      and plan_to_run(loaded, options) returns planned
      and if options.shard is some(number) {
        render.lists_tests(result.text, planned.shards[number - 1])
      } else if options.json {
        advice.advise(loaded.given, planned) returns advised
          and render.is_json_of(result.text, planned, advised)
      } else {
        true
      }
  }

  loaded = load(source, reports, options)
  Output { text: plan_text(loaded, options), summary: loaded.past.summary(loaded.given) }
}

fn plan_text(loaded: Loaded, options: Options) -> Text {
  planned = plan_to_run(loaded, options)
  if options.shard is some(number) { return render.test_names(planned.shards[number - 1]) }

  advised = advice.advise(loaded.given, planned)
  if options.json { render.json_text(planned, advised) } else { render.text(planned, advised) }
}

// The suite's plan, with each shard's tests in the order that the options ask for.
fn plan_to_run(loaded: Loaded, options: Options) -> Plan {
  claim succeeds == validity.is_valid(loaded.given)
  claim if succeeds { plan.keeps_chains(result.shards, loaded.given.chains) }

  // With any options, no unrelated test runs among chained ones, and none is needlessly between.
  claim if succeeds {
    every shard in result.shards { plan.keeps_neighbors(shard.tests, loaded.given.chains) }
  }

  claim if succeeds {
    plan.plan_for(loaded.given, options.workers) returns usual
      and priority.only_reorders(result, usual)
      and if options.failed_first {
        priority.is_failed_first(result, usual, loaded.given.chains, loaded.past.failures)
      } else {
        identical(result, usual)
      }
  }

  planned = plan.plan_for(loaded.given, options.workers)
  if not options.failed_first { return planned }

  proof plan.shards_are_placed_by_chains(loaded.given, options.workers)
  priority.failed_first(planned, loaded.given.chains, loaded.past.failures)
}

pub proof fn failed_first_keeps_the_advice(loaded: Loaded, options: Options) {
  claim if plan_to_run(loaded, options) returns ordered
      and advice.advise(loaded.given, ordered) returns advised {
    plan.plan_for(loaded.given, options.workers) returns usual
      and advice.advise(loaded.given, usual) == advised
  }
}

// Prints the message on standard error, with any control characters escaped, and returns the code.
fn print_failure(exit_code: u8, message: Str) -> u8 {
  io.report(exit_code, "shard-plan: {system.unquoted_line(message)}")
}

fn main() -> u8 {
  claim before output_for(source, reports, options) {
    (any cli.read<Options>(_, _, _, _, _) returned asked { identical(asked, options) })
      and (any io.Reader.read_all(_, _) returned contents { contents == source })
      and any report_files.read(_) returned found { identical(found, reports) }
  }

  // Once the command line is accepted, exiting with 0 means that the whole output was written.
  claim if result == 0 {
    after cli.read<Options>(_, _, _, _, _) returned _ { output_for returned _ }
  }

  claim if result == 0 {
    every output_for(_, _, _) returned output { io.printed() == output.text.bytes }
  }

  options = cli.read<Options>("shard-plan") catch e { return cli.report(e) }
  source = io.reader_or_stdin(options.file?.path()).read_all() catch e {
    return print_failure(unreadable_input, "{e}")
  }

  reports = report_files.read(options.reports) catch e {
    return print_failure(unreadable_input, match e {
      io.Error(error) => "{error}"
      report_files.LinkOut(link) => link.message()
    })
  }

  output = output_for(source, reports, options) catch e {
    return print_failure(invalid_input, match e {
      json.Error(error) => "{error}"
      history.Problem(problem) => problem.message()
      suite.Problem(problem) => problem.message()
      chains.Problem(problem) => problem.message()
    })
  }

  io.with_stdout(add => add(output.text)) catch e {
    return print_failure(lost_output, "the output is incomplete: {e}")
  }

  if not options.reports.is_empty() { io.print_error("shard-plan: {output.summary}") }

  0
}
