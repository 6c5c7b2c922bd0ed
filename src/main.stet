// shard-plan --workers N [--shard K | --json] [FILE]
import cli
import io
import json
import system
import ./advice
import ./chains
import ./input
import ./plan
import ./report
import ./suite
import ./validity

// Each worker gets a shard, even an empty one, so a mistyped count could otherwise fill the memory.
type Workers = Int where 1 <= it <= 1_000_000

// Divides a test suite among parallel workers. The suite is JSON, in FILE or on standard input.
data Options {
  file: cli.FileOrDash?,
  workers: Workers,  // how many workers will run the suite
  shard: Workers?,   // print only the names of shard K's tests, one to a line
  json: Bool,        // print the plan as JSON
}
  where (shard else 1) <= workers, "--shard is more than --workers",
    shard is none or not json, "--shard and --json can't be used together"

Options is cli.Cli {
  file as "FILE", workers as "-w --workers N", shard as "--shard K"
}

const invalid_suite = 1
const unreadable_input = 2
const lost_output = 3

fn output_for(source: [u8], options: Options) -> Text {
  // Input is only refused if it isn't a valid suite.
  claim succeeds == (input.parse(source) returns given and validity.is_valid(given))

  // Each worker's list, and the JSON, come from the one plan that the suite has.
  claim if succeeds {
    input.parse(source) returns given
      and plan.plan_for(given, options.workers) returns planned
      and if options.shard is some(number) {
        report.lists_tests(result, planned.shards[number - 1])
      } else if options.json {
        advice.advise(given, planned) returns advised
          and report.is_json_of(result, planned, advised)
      } else {
        true
      }
  }

  given = input.parse(source)
  planned = plan.plan_for(given, options.workers)
  if options.shard is some(number) { return report.test_names(planned.shards[number - 1]) }

  advised = advice.advise(given, planned)
  if options.json { report.json_text(planned, advised) } else { report.text(planned, advised) }
}

// Prints the message on standard error, with any control characters escaped, and returns the code.
fn report_error(exit_code: u8, message: Str) -> u8 {
  io.report(exit_code, "shard-plan: {system.unquoted_line(message)}")
}

fn main() -> u8 {
  claim before output_for(source, options) {
    (any cli.read<Options>(_, _, _, _, _) returned asked { identical(asked, options) })
      and any io.Reader.read_all(_, _) returned contents { contents == source }
  }

  // Once the command line is accepted, exiting with 0 means that the whole output was written.
  claim if result == 0 {
    after cli.read<Options>(_, _, _, _, _) returned _ { output_for returned _ }
  }

  claim if result == 0 {
    every output_for(_, _) returned output { io.printed() == output.bytes }
  }

  options = cli.read<Options>("shard-plan") catch e { return cli.report(e) }
  source = io.reader_or_stdin(options.file?.path()).read_all() catch e {
    return report_error(unreadable_input, "{e}")
  }

  output = output_for(source, options) catch e {
    return report_error(invalid_suite, match e {
      json.Error(error) => "{error}"
      suite.Problem(problem) => problem.message()
      chains.Problem(problem) => problem.message()
    })
  }

  io.with_stdout(add => add(output)) catch e {
    return report_error(lost_output, "the output is incomplete: {e}")
  }

  0
}
