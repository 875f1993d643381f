// The entities that an XML file declares, which are names for pieces of text.
import html
import scan

// These are XML's own, so they go for tags and attributes too.
pub const spaces = ascii_set(" \t\r\n")
pub const ends_name = ascii_set(" \t\r\n<>/='\"")

pub type Entities {
  texts: Map<Text, Text?> = Map(),  // it's none for one that's external
  parameters: Set<Text> = Set(),    // these can only be used in declarations, as `%name;`
}

pub data NotPlain { name: Text }

pub fn Entities.new() -> Entities { Entities {} }

// Takes one whole piece of markup, and does nothing unless it declares an entity.
pub fn Entities.note(edit self, markup: Str) {
  var scanner = scan.new(markup)
  if not scanner.eat("<!ENTITY") { return }
  is_parameter = scanner.eat_token("%")
  scanner.skip_while(spaces)
  name = scanner.eat_until_one_of(ends_name)
  if is_parameter {
    @parameters.add(name)
  } else if scanner.eat_token("'") {
    @declare(name, scanner.eat_until('\''))
  } else if scanner.eat_token("\"") {
    @declare(name, scanner.eat_until('"'))
  } else {
    @declare(name, none)
  }
}

// The first declaration of a name counts, and XML's own five can't be changed.
fn Entities.declare(edit self, name: Str, written: Str?) {
  if @texts.has(name) or name is "amp" | "lt" | "gt" | "quot" | "apos" { return }
  @texts[name] = written.map(text => with_numbers_decoded(text))
}

// What an attribute's value stands for. It fails if that needs an entity which isn't plain text.
pub fn Entities.expanded(self, written: Str) -> Text {
  replaced(written, name => @plain_text(name) else fail NotPlain { name })
}

fn Entities.plain_text(self, name: Str) -> Text? {
  declared = @texts.get(name) else return escape(name)
  text = try declared
  for rest in text.split('%').list()[1..] {
    if leading_name(rest) is some(inner) and @parameters.has(inner) { return none }
  }

  replaced(text, inner => {
    if @texts.has(inner) { fail NotPlain { name } }
    escape(inner) else fail NotPlain { name }
  }) catch _ {
    return none
  }
}

// Puts each `&name;` through `meaning`, and decodes the other escapes.
fn replaced<E>(written: Str, meaning: fn(Str) -> Text fails E) -> Text {
  var text = ""
  for i, piece in written.split('&').list() {
    if i == 0 {
      text.add(piece)
    } else if leading_name(piece) is some(name) {
      text.add(meaning(name) + piece.trim_prefix("{name};"))
    } else {
      text.add(html.unescape_attribute("&{piece}"))
    }
  }

  text
}

// XML decodes an escape such as `&#38;` as it reads a declaration, and the rest where that's used.
fn with_numbers_decoded(written: Str) -> Text { replaced(written, name => "&{name};") }

// The name that the text starts with, if a semicolon ends it.
fn leading_name(text: Str) -> Str? {
  (name, some(_)) = text.cut(';') else return none
  is_name =
    name.bytes.all(c => c.is_letter() or c.is_digit() or c is '_' | ':' | '.' | '-' or c > 127)
  if is_name and not name.is_empty() { name } else { none }
}

// What a name stands for with no declaration, as `amp` does. HTML's names count too.
fn escape(name: Str) -> Text? {
  text = html.unescape_attribute("&{name};")
  is_whole = name.bytes.all(c => c.is_letter() or c.is_digit()) and text != "&{name};"
  if is_whole { text } else { none }
}
