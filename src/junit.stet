// Reads the cases in a JUnit XML report.
import xml
import ./input { Milliseconds }
import ./pattern { Pattern }
import ./seconds

pub data Case {
  name: Text?,  // None if it lacks an attribute that the pattern uses.
  ms: Milliseconds?,
  is_skipped: Bool = false,
  has_failed: Bool = false,
}

pub type Problem =
  | not_utf8
  | malformed(reason: Text)
  | wrong_root(Text)
  | bad_time(time: Text, reason: seconds.Problem)

pub fn Problem.message(self) -> Text {
  match self {
    :not_utf8 => "it isn't UTF-8"
    :malformed(reason) => "it isn't well-formed XML: {reason}"
    :wrong_root(name) => "its root is <{name}>, and not <testsuites> or <testsuite>"
    :bad_time(time, :not_seconds) => "the time \"{time}\" isn't a number of seconds, such as 0.25"
    :bad_time(time, :too_long) => "the time \"{time}\" is more than {input.max_ms.with_commas()} ms"
  }
}

pub fn parse(source: [u8], naming: Pattern) -> List<Case> {
  text = source.utf8() else fail Problem.not_utf8
  read_cases(text, naming) catch xml.ParseError(e) { fail Problem.malformed("{e}") }
}

fn read_cases(text: Str, naming: Pattern) -> List<Case> {
  no_limits = xml.Limits { max_depth: Size.max_items(), max_attributes: Size.max_items() }
  var reader = xml.new_reader(text, no_limits)
  var found = List<Case>()
  var parents = List<Size?>()  // For each open element, its place in `found` if it's a case.
  while reader.next() is some(event) {
    if event is :close { _ = parents.pop() }
    if event is not :open { continue }

    element = reader.qualified_name
    if parents.is_empty() {
      if not (element is "testsuites" | "testsuite") { fail Problem.wrong_root(element) }
    } else if parents[parents.size - 1] is some(parent) {
      if element == "skipped" { found[parent].is_skipped = true }
      if element is "failure" | "error" { found[parent].has_failed = true }
    }

    if element == "testcase" {
      parents.push(found.size)
      found.push(Case { name: naming.name_of(reader), ms: time_of(reader) })
    } else {
      parents.push(none)
    }
  }

  found
}

fn time_of(case: xml.Reader) -> Milliseconds? {
  time = try case.attribute("time")
  seconds.to_ms(time) catch reason { fail Problem.bad_time(time, reason) }
}
