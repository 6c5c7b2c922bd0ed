// Writes plain JUnit reports on the simulated machine.
import server/scenarios { write_file }

pub fn case_xml(classname: Str, name: Str, child: Str = "", seconds: Str = "1") -> Text {
  "<testcase classname='{classname}' name='{name}' time='{seconds}'>{child}</testcase>"
}

pub fn write_report(path: Str, all_cases: [Text]) {
  write_file(path, "<testsuite>{all_cases.join("")}</testsuite>\n")
}
