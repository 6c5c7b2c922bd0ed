// Reads the cases in a JUnit XML report.
import scan
import ./elements { Element }
import ./input { Milliseconds }
import ./pattern { Pattern }
import ./seconds

pub data Case {
  name: Text?,  // None if it lacks an attribute that the pattern uses.
  ms: Milliseconds?,
  is_skipped: Bool = false,
  has_failed: Bool = false,
}

pub type Problem =
  | not_utf8
  | malformed(reason: Text)
  | wrong_root(Text)
  | bad_time(time: Text, reason: seconds.Problem)

pub fn Problem.message(self) -> Text {
  match self {
    :not_utf8 => "it isn't UTF-8"
    :malformed(reason) => "it isn't well-formed XML: {reason}"
    :wrong_root(name) => "its root is <{name}>, and not <testsuites> or <testsuite>"
    :bad_time(time, :not_seconds) => "the time \"{time}\" isn't a number of seconds, such as 0.25"
    :bad_time(time, :too_long) => "the time \"{time}\" is more than {input.max_ms.with_commas()} ms"
  }
}

pub fn parse(source: [u8], naming: Pattern) -> List<Case> {
  text = source.utf8() else fail Problem.not_utf8
  read_cases(text, naming) catch scan.ParseError(e) { fail Problem.malformed("{e}") }
}

fn read_cases(text: Str, naming: Pattern) -> List<Case> {
  var found = List<Case>()
  var parents = List<Size?>()  // For each element around this one, its place in `found`, if any.
  elements.for_each(text, element => {
    parents.truncate(element.depth)
    if element.depth == 0 {
      if element.name is not "testsuites" | "testsuite" { fail Problem.wrong_root(element.name) }
    } else if parents[element.depth - 1] is some(parent) {
      if element.name == "skipped" { found[parent].is_skipped = true }
      if element.name is "failure" | "error" { found[parent].has_failed = true }
    }

    if element.name == "testcase" {
      parents.push(found.size)
      found.push(Case { name: naming.name_of(element.attributes), ms: time_of(element) })
    } else {
      parents.push(none)
    }
  })

  found
}

fn time_of(case: Element) -> Milliseconds? {
  time = try case.attributes.get("time")
  seconds.to_ms(time) catch reason { fail Problem.bad_time(time, reason) }
}
