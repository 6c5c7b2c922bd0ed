// Reads the elements of an XML document, and checks that all of it is well-formed.
import scan { Scanner }

// The root has depth 0. The attributes' escapes are decoded.
pub data Element { name: Text, depth: Size = 0, attributes: Map<Text, Text> }

const spaces = ascii_set(" \t\r\n")
const text_stops = ascii_set("<&]")
const value_stops = ascii_set("<&\"'\t\r\n")
const doctype_stops = ascii_set("\"'[<>")
const hex_digits = ascii_set("0123456789abcdefABCDEF")

// Visits the elements in the order that they start. A mistake may be found after some were visited.
pub fn for_each<E>(text: Str, visit: fn(Element) fails E) {
  var scanner = scan.new(text.trim_prefix("\u{feff}"))
  check_characters(scanner)
  skip_prolog(edit scanner)

  var unclosed = List<Text>()
  loop {
    skip(edit scanner, "<")
    if not unclosed.is_empty() and scanner.eat("/") {
      skip(edit scanner, unclosed.pop() else never)
      scanner.skip_while(spaces)
      skip(edit scanner, ">")
    } else {
      name = read_name(edit scanner)
      element = Element { name, depth: unclosed.size, attributes: read_attributes(edit scanner) }
      if not scanner.eat("/") { unclosed.push(element.name) }
      skip(edit scanner, ">")
      visit(element)
    }

    if unclosed.is_empty() { break }
    skip_to_tag(edit scanner)
  }

  skip_spaces_and_remarks(edit scanner)
  if not scanner.is_at_end() { fail scanner.error("expected nothing after the root") }
}

fn unexpected(scanner: Scanner, wanted: Str) -> scan.ParseError {
  if scanner.is_at_end() { return scanner.error("the document ends too soon") }
  scanner.error("expected {wanted}")
}

fn skip(edit scanner: Scanner, wanted: Str) {
  if not scanner.eat(wanted) { fail unexpected(scanner, "\"{wanted}\"") }
}

fn skip_past(edit scanner: Scanner, end: Str) {
  _ = scanner.eat_until_text(end)
  skip(edit scanner, end)
}

fn skip_required_space(edit scanner: Scanner) {
  if scanner.eat_while(spaces).is_empty() { fail unexpected(scanner, "a space") }
}

fn check_characters(take scanner: Scanner) {
  _ = scanner.eat_chars_while(is_allowed)
  if not scanner.is_at_end() { fail scanner.error("a character that XML doesn't allow") }
}

fn is_allowed(char: Char) -> Bool {
  Int(char) is 9 | 10 | 13 | 0x20..=0xfffd | 0x10000..=0x10ffff
}

fn starts_name(char: Char) -> Bool {
  char is 'a'..='z' | 'A'..='Z' | '_' | ':'
    or Int(char) is 0xc0..=0xd6 | 0xd8..=0xf6 | 0xf8..=0x2ff | 0x370..=0x37d | 0x37f..=0x1fff
    or Int(char) is 0x200c..=0x200d | 0x2070..=0x218f | 0x2c00..=0x2fef | 0x3001..=0xd7ff
    or Int(char) is 0xf900..=0xfdcf | 0xfdf0..=0xfffd | 0x10000..=0xeffff
}

fn continues_name(char: Char) -> Bool {
  starts_name(char)
    or char is '0'..='9' | '-' | '.'
    or Int(char) is 0xb7 | 0x300..=0x36f | 0x203f..=0x2040
}

fn is_at_name(scanner: Scanner) -> Bool { scanner.peek() is some(char) and starts_name(char) }

fn read_name(edit scanner: Scanner) -> Text {
  if not is_at_name(scanner) { fail unexpected(scanner, "a name") }
  scanner.eat_chars_while(continues_name)
}

fn read_attributes(edit scanner: Scanner) -> Map<Text, Text> {
  var attributes = Map<Text, Text>()
  while not scanner.eat_while(spaces).is_empty() and is_at_name(scanner) {
    name = read_name(edit scanner)
    if attributes.has(name) { fail scanner.error("a repeated attribute") }

    scanner.skip_while(spaces)
    skip(edit scanner, "=")
    scanner.skip_while(spaces)
    attributes[name] = read_value(edit scanner)
  }

  attributes
}

// XML reads a tab or a line break in a value as a space, unless it's escaped.
fn read_value(edit scanner: Scanner) -> Text {
  quote = eat_quote(edit scanner) else fail unexpected(scanner, "a quote")
  var value = ""
  loop {
    value.add(scanner.eat_until_one_of(value_stops))
    if scanner.eat(quote) { return value }
    if scanner.peek_byte() is none | some('<') { fail unexpected(scanner, "a closing quote") }

    match scanner.next() else never {
      '&' => value.push_char(read_escape(edit scanner))
      '\r' if scanner.rest.starts_with("\n") => {}
      '\t' | '\r' | '\n' => value.push(' ')
      other_quote => value.push_char(other_quote)
    }
  }
}

fn eat_quote(edit scanner: Scanner) -> Text? {
  if scanner.eat("\"") { "\"" } else if scanner.eat("'") { "'" } else { none }
}

// Reads what follows an ampersand.
fn read_escape(edit scanner: Scanner) -> Char {
  char = if scanner.eat("#") {
    radix = if scanner.eat("x") { 16 } else { 10 }
    numbered_char(scanner.eat_while(hex_digits), radix)
  } else {
    named_char(read_name(edit scanner))
  }

  skip(edit scanner, ";")
  char else fail scanner.error("an escape that XML doesn't have")
}

fn numbered_char(digits: Str, radix: Int) -> Char? {
  number = try digits.parse_digits(radix)
  char = try Char.of(try u32.of(number))
  if is_allowed(char) { char } else { none }
}

table named_char(name: Str) -> Char? {
  "lt"   => '<'
  "gt"   => '>'
  "amp"  => '&'
  "quot" => '"'
  "apos" => '\''
  else   => none
}

// Skips to the next start tag or end tag, or to the end of the document.
fn skip_to_tag(edit scanner: Scanner) {
  loop {
    _ = scanner.eat_until_one_of(text_stops)
    if scanner.rest.starts_with("]]>") { fail scanner.error("\"]]>\" outside CDATA") }

    if scanner.eat("&") {
      _ = read_escape(edit scanner)
    } else if scanner.eat("<![CDATA[") {
      skip_past(edit scanner, "]]>")
    } else if not scanner.eat("]") and not eat_remark(edit scanner) {
      return
    }
  }
}

// A remark is a comment or a processing instruction. Returns false if none comes next.
fn eat_remark(edit scanner: Scanner) -> Bool {
  if scanner.eat("<!--") {
    skip_past(edit scanner, "--")
    skip(edit scanner, ">")
    return true
  }

  if not scanner.eat("<?") { return false }
  if read_name(edit scanner).equals_no_case_ascii("xml") {
    fail scanner.error("a misplaced XML declaration")
  }

  if not scanner.rest.starts_with("?>") { skip_required_space(edit scanner) }
  skip_past(edit scanner, "?>")
  true
}

fn skip_spaces_and_remarks(edit scanner: Scanner) {
  scanner.skip_while(spaces)
  while eat_remark(edit scanner) { scanner.skip_while(spaces) }
}

// Skips all that comes before the root.
fn skip_prolog(edit scanner: Scanner) {
  if scanner.rest.get(5) is some(byte) and spaces.has(byte) and scanner.eat("<?xml") {
    fields = read_attributes(edit scanner)
    skip(edit scanner, "?>")
    if not is_declaration(fields) or scanner.text_since(0).has('&') {
      fail scanner.error_at(0, "a bad XML declaration")
    }
  }

  skip_spaces_and_remarks(edit scanner)
  if scanner.eat("<!DOCTYPE") { skip_doctype(edit scanner) }
  skip_spaces_and_remarks(edit scanner)
}

fn is_declaration(fields: Map<Text, Text>) -> Bool {
  order: List<Text> = ["version", "encoding", "standalone"]
  fields.has("version")
    and fields.keys() == order.filter(name => fields.has(name))
    and fields.all((name, value) => is_declared_value(name, value))
}

fn is_declared_value(name: Str, value: Str) -> Bool {
  match name {
    "version" => value.strip_prefix("1.") is some(minor) and minor.to_u64() is not none
    "standalone" => value is "yes" | "no"
    else => value.get(0) is some(first)
      and first.is_letter()
      and value.bytes.all(byte => byte.is_letter() or byte is '0'..='9' | '.' | '_' | '-')
  }
}

// Its declarations are only read far enough to find their ends, so no entity is expanded or
// fetched.
fn skip_doctype(edit scanner: Scanner) {
  skip_required_space(edit scanner)
  skip_declaration_words(edit scanner)
  if scanner.eat("[") {
    loop {
      skip_spaces_and_remarks(edit scanner)
      if scanner.eat("]") { break }

      skip(edit scanner, "<!")
      skip_declaration_words(edit scanner)
      skip(edit scanner, ">")
    }

    scanner.skip_while(spaces)
  }

  skip(edit scanner, ">")
}

fn skip_declaration_words(edit scanner: Scanner) {
  _ = read_name(edit scanner)
  loop {
    _ = scanner.eat_until_one_of(doctype_stops)
    quote = eat_quote(edit scanner) else return
    skip_past(edit scanner, quote)
  }
}
