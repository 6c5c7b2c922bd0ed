fn cases_in(source: [u8]) -> List<Case> { parse(source, Pattern(`{name}`)) }

test "cases are found at any depth, but not in text or comments" {
  source = "\u{feff}"
    + `<?xml version="1.0"?><!DOCTYPE testsuites><testsuites xmlns="u" time="1,5">`
    + `<testcase name="a" time="1"><system-out><![CDATA[<failure/><testcase/>]]></system-out></testcase>`
    + `<!-- <testcase/> --><testsuite name="s"><other><testcase/></other></testsuite></testsuites>`
  expect cases_in(source) == [Case { name: "a", ms: 1000 }, Case { name: none, ms: none }]

  deep = "<testsuite>".repeat(2000) + "<testcase/>" + "</testsuite>".repeat(2000)
  expect cases_in(deep).size == 1
}

test "only a case's own children say that it was skipped or failed" {
  source = `<testsuite xmlns:x="u"><testcase name="a"><skipped/></testcase>`
    + `<testcase name="b"><testcase name="c"/><failure/></testcase>`
    + `<testcase name="d"><skipped/><error>no</error></testcase>`
    + `<testcase name="e" x:time="1"><flakyFailure><failure/></flakyFailure><x:error/></testcase>`
    + `<error/><skipped/></testsuite>`
  expect cases_in(source) == [
    Case { name: "a", ms: none, is_skipped: true },
    Case { name: "b", ms: none, has_failed: true },
    Case { name: "c", ms: none },
    Case { name: "d", ms: none, is_skipped: true, has_failed: true },
    Case { name: "e", ms: none },
  ]
}

const whole = `<testsuite><testcase name="a&amp;b" time="1.5e1"><error/></testcase></testsuite>`

test "a report that's cut short anywhere is refused" {
  expect cases_in(whole.bytes[..each(0..whole.size)]) fails :malformed(_)
}

test "a report is well-formed UTF-8 with a known root" {
  expect cases_in(whole + each("<testsuite/>", "x", "<!--")) fails :malformed(_)
  inside = each("<a></b>", "&nbsp;", `<a b="1" b="2"/>`, "<a b=1/>", "\u{1b}")
  expect cases_in("<testsuite>{inside}</testsuite>") fails :malformed(_)
  expect cases_in([0xff, 0xfe]) fails :not_utf8
  expect cases_in("<testcase/>") fails :wrong_root("testcase")
}

test "a bad time is refused even on a skipped case with no name" {
  time = each("", "1,5", "1e13")
  expect cases_in(
    "<testsuite><testcase time='{time}'><skipped/></testcase></testsuite>"
  ) fails :bad_time(_, _)
}

test "a damaged report is read or refused, with no panic" (position: u16, new_byte: u8) {
  var source = copy whole.bytes
  source[Int(position) % whole.size] = new_byte
  _ = cases_in(source) catch _ { [] }
}
