fn name_of(source: Source, element: Str) -> Text? {
  var reader = xml.new_reader(element, xml.Limits {})
  _ = reader.next()
  Pattern(source).name_of(reader)
}

test "placeholders stand for attributes, and other text for itself" {
  element = `<testcase classname="A" name="a &lt; &#233;" file="{name}.py"/>`
  expect name_of(usual, element) == "A.a < é"
  expect name_of(`é/{file}::{classname}{classname}!`, element) == `é/{name}.py::AA!`
}

test "a missing attribute gives no name, but an empty one does" {
  expect name_of(usual, `<testcase name="a"/>`) is none
  expect name_of(usual, `<testcase classname="" name="a"/>`) == ".a"
}

test "a pattern has a placeholder, and no other brace" {
  source = each(
    "",
    "name",
    `{}`,
    `{class}`,
    `{time}`,
    `{name`,
    `{name}}`,
    `{{name}}`,
    `}{name}`,
    `{name}{`,
  )
  expect parse(source) is none
}
