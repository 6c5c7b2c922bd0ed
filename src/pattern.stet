// The pattern that makes a test's name from the attributes of a report's case.

// A pattern as the user writes it.
pub type Source = Text
  where parse(it) is not none, "must have \{classname}, \{name} or \{file}, and no other brace"

pub const usual: Source = `{classname}.{name}`

type Piece = literal(Text) | attribute(Text)
pub type Pattern { pieces: List<Piece> }

pub fn Pattern.new(source: Source) -> Pattern { parse(source) else panic("a Source is a pattern") }

fn parse(source: Str) -> Pattern? {
  var pieces = List<Piece>(), rest = source
  loop {
    (literal, opened) = rest.cut('{')
    if literal.has('}') { return none }
    pieces.push(:literal(literal))

    inside = opened else break
    (attribute, closed) = inside.cut('}')
    if not (attribute is "classname" | "name" | "file") { return none }
    pieces.push(:attribute(attribute))
    rest = try closed
  }

  if pieces.any(piece => piece is :attribute(_)) { Pattern { pieces } } else { none }
}

// This is none if the case lacks an attribute that the pattern uses.
pub fn Pattern.name_of(self, attributes: Map<Text, Text>) -> Text? {
  var name = ""
  for piece in @pieces {
    match piece {
      :literal(text) => name.add(text)
      :attribute(attribute) => name.add(try attributes.get(attribute))
    }
  }

  name
}
