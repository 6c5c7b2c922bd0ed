fn name_of(source: Source, take attributes: List<(Text, Text)>) -> Text? {
  Pattern(source).name_of(Map.of_pairs(attributes))
}

test "placeholders stand for attributes, and other text for itself" {
  attributes: List<(Text, Text)> = [("classname", "A"), ("name", "a < é"), ("file", `{name}.py`)]
  expect name_of(usual, attributes) == "A.a < é"
  expect name_of(`é/{file}::{classname}{classname}!`, attributes) == `é/{name}.py::AA!`
}

test "a missing attribute gives no name, but an empty one does" {
  expect name_of(usual, [("name", "a")]) is none
  expect name_of(usual, [("classname", ""), ("name", "a")]) == ".a"
}

test "a pattern has a placeholder, and no other brace" {
  source = each(
    "",
    "name",
    `{}`,
    `{class}`,
    `{time}`,
    `{name`,
    `{name}}`,
    `{{name}}`,
    `}{name}`,
    `{name}{`,
  )
  expect parse(source) is none
}
