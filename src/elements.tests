fn elements_in(text: Str) -> List<Element> {
  var found = List<Element>()
  for_each(text, element => found.push(element))
  found
}

const document = `<?xml version="1.0" encoding='UTF-8' standalone="no" ?><?xml-stylesheet a?>`
  + `<!DOCTYPE a SYSTEM "x>" [<!-- ' --><!ENTITY e "]>"> ]>`
  + `<a><b ><x:c/>]] &amp; > <![CDATA[<no/>&]]><!-- <no/> --><?no <no/>?></b ><d e = '1' /></a>`

test "elements are visited in order, with their depths" {
  found = elements_in("\u{feff}{document}\n<!---->")
  expect found.map(element => "{element.name} {element.depth}") == ["a 0", "b 1", "x:c 2", "d 1"]
}

test "escapes in a value are decoded once, and its line breaks become spaces" {
  found =
    elements_in("<a é='&lt;&gt;&amp;lt;&quot;&apos;\">&#233;&#x1F600;' b=\"'\t\r\n\r.&#10;\"/>")
  expect found[0].attributes.values() == ["<>&lt;\"'\">é\u{1f600}", "'   .\n"]
}

test "a document that's cut short anywhere is refused" {
  expect elements_in(document.first_bytes(each(0..document.size))) fails scan.ParseError { .. }
}

test "a mistake inside the root is refused" {
  for inside in [
    "<b></c>",
    "<b></bb>",
    "<1/>",
    "< b/>",
    "<b/ >",
    "<b c/>",
    "<b c=1/>",
    "<b c='<'/>",
    "<b c='1'd='2'/>",
    "<b c='1' c='1'/>",
    "&",
    "&nbsp;",
    "&#0;",
    "&#1a;",
    "&#xd800;",
    "&#99999999999999999999;",
    "\u{1b}",
    "\u{ffff}",
    "]]>",
    "<!-- -- -->",
    "<!DOCTYPE a>",
  ] {
    expect elements_in("<a>{inside}</a>") fails scan.ParseError { .. }
  }
}

test "there's one root, with no text around it" {
  outside = each("x", "<a/>", "</a>", "&lt;", "<![CDATA[]]>", "<?xml ?>", " <?xml version='1.0'?>")
  expect elements_in("{outside}<a/>") fails scan.ParseError { .. }
  expect elements_in("<a/>{outside}") fails scan.ParseError { .. }
}
