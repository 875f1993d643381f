// Reads the elements of an XML file, and passes over its text and comments.
import html
import scan { Scanner }
import ./entities { Entities, ends_name, spaces }

pub data Tag {
  name: Text,
  attributes: Map<Text, Text>,
  parent: Size?,  // the position of the element around it
}

// It's empty if there's no such attribute.
pub fn Tag.get(self, attribute: Str) -> Text { @attributes.get(attribute) else "" }

const ends_declaration = ascii_set(">['\"")

// In the file's order, so the first is the one around all the others. The file's own entities
// are only expanded in the attributes that `expanded` names. In the rest, they're left as written.
pub fn read(source: [u8], expanded: [Text]) -> List<Tag> {
  text = decoded(source)
  var scanner = scan.new(text.trim_prefix("\u{FEFF}"))
  var tags = List<Tag>(), unclosed = List<Size>(), declared = Entities.new()
  loop {
    if unclosed.is_empty() { scanner.skip_while(spaces) } else { _ = scanner.eat_until('<') }
    if scanner.is_at_end() { break }
    start = scanner.offset()
    if skip_aside(edit scanner) {
      if tags.is_empty() { declared.note(scanner.text_since(start)) }
      continue
    }

    // An editor may declare things in brackets in its doctype, and this is the end of those.
    if tags.is_empty() and scanner.eat("]") {
      scanner.expect_token(">")
    } else if scanner.eat("</") {
      name = read_name(edit scanner)
      if not (unclosed.pop() is some(open) and tags[open].name == name) {
        fail scanner.error("a tag is closed that isn't open")
      }

      scanner.expect_token(">")
    } else {
      if unclosed.is_empty() and not tags.is_empty() { scanner.expect_end() }
      scanner.expect_token("<")
      name = read_name(edit scanner)
      attributes = read_attributes(edit scanner, declared, expanded)
      tags.push(Tag { name, attributes, parent: unclosed.last() })
      if not scanner.eat("/") { unclosed.push(tags.size - 1) }
      scanner.expect_token(">")
    }
  }

  if tags.is_empty() or not unclosed.is_empty() { fail scanner.error("the file ends too soon") }
  tags
}

// Only ASCII matters in a drawing, so it does no harm to misread the rest of an old encoding.
fn decoded(source: [u8]) -> Text {
  match source {
    [0xFF, 0xFE, ..] => Text.from_utf16(source.chunks(2).filter_map(pair => pair.le16(0)))
    [0xFE, 0xFF, ..] => Text.from_utf16(source.chunks(2).filter_map(pair => pair.be16(0)))
    else => source.utf8_lossy()
  }
}

// Passes over one piece of markup that isn't a tag. Returns whether there was one.
fn skip_aside(edit scanner: Scanner) -> Bool {
  for (open, close) in [("<!--", "-->"), ("<![CDATA[", "]]>"), ("<?", "?>")] {
    if not scanner.eat(open) { continue }
    _ = scanner.eat_until_text(close)
    scanner.expect_token(close)
    return true
  }

  if not scanner.eat("<!") { return false }
  loop {
    _ = scanner.eat_until_one_of(ends_declaration)
    if scanner.eat(">") or scanner.eat("[") { return true }
    _ = read_quoted(edit scanner)
  }
}

fn read_attributes(edit scanner: Scanner, declared: Entities, expanded: [Text]) -> Map<Text, Text> {
  var attributes = Map<Text, Text>()
  while scanner.skip_to_token() is some(next) and next is not '/' | '>' {
    name = read_name(edit scanner)
    if attributes.has(name) { fail scanner.error("an attribute is repeated") }
    scanner.expect_token("=")
    written = read_quoted(edit scanner)
    attributes[name] = if expanded.has(name) {
      declared.expanded(written) catch e {
        fail scanner.error("the entity \"{e.name}\" isn't declared as plain text")
      }
    } else {
      html.unescape_attribute(written)
    }
  }

  attributes
}

fn read_name(edit scanner: Scanner) -> Text {
  name = scanner.eat_until_one_of(ends_name)
  if name.is_empty() { fail scanner.error("expected a name") }
  name
}

fn read_quoted(edit scanner: Scanner) -> Text {
  for quote in ["'", "\""] {
    if not scanner.eat_token(quote) { continue }
    value = scanner.eat_until_text(quote)
    scanner.expect_token(quote)
    return value
  }

  fail scanner.error("expected a value in quotes")
}
