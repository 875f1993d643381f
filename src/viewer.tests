// Reads a picture back from its text, so that tests can look at what a viewer is shown.
import html

pub data Element {
  name: Text,
  attributes: List<(Text, Text)> = [],
  text: Text = "",  // without its children's
  children: List<Element> = [],
}

// Returns the outermost element. The names of attributes are in lowercase.
pub fn open(svg: Str) -> Element {
  var unclosed: List<Element> = [Element { name: "file" }]
  for token in html.tokens(svg) {
    match token {
      :start(tag) => {
        unclosed.push(Element { name: tag.name, attributes: tag.attributes })
        if tag.is_self_closing { close(edit unclosed, tag.name) }
      }
      :end(name) => close(edit unclosed, name)
      :text(text) => unclosed[unclosed.size - 1].text.add(text)
      :comment(_) => {}
    }
  }

  expect unclosed.size == 1 and unclosed[0].children.size == 1
  unclosed[0].children[0]
}

fn close(edit unclosed: List<Element>, name: Str) {
  element = unclosed.pop() else panic("the file itself is never closed")
  expect element.name == name
  unclosed[unclosed.size - 1].children.push(element)
}

pub fn number(text: Str) -> F64 { text.to_float() else panic("it's a number") }

// It's empty if there's no such attribute.
pub fn Element.get(self, attribute: Str) -> Text {
  for (name, value) in @attributes {
    if name == attribute { return value }
  }

  ""
}

pub fn Element.number(self, attribute: Str) -> F64 { number(@get(attribute)) }

// The numbers in a path, a transform or a list.
pub fn Element.numbers(self, attribute: Str) -> List<F64> {
  @get(attribute).split_in(separators).filter(part => not part.is_empty()).map(part => number(part))
}

const separators = ascii_set_where(c => c is not '0'..='9' | '.' | '-')

pub fn Element.named(self, name: Str) -> List<Element> {
  @children.filter(child => child.name == name)
}

pub fn Element.of_class(self, class: Str) -> List<Element> {
  @children.filter(child => child.get("class").words().has(class))
}

// The attribute's value in each of the 251 frames of the race. Every animation has to keep the
// same time: 25 frames a second, with a pause of 1 s before the race and 3 s after it.
pub fn Element.frames(self, attribute: Str) -> List<F64> {
  [animation] = @named("animate").filter(each => each.get("attributename") == attribute)
    else panic("it's animated once")
  values = animation.numbers("values")
  expect animation.get("dur") == "14s" and animation.get("repeatcount") == "indefinite"
  expect values.size == 14 * 25 + 1
  expect values[..25].all(value => value == values[25])
  expect values[275..].all(value => value == values[275])
  values[25..=275]
}

// The picture of the course.
pub fn Element.scene(self) -> Element { @named("svg")[0] }

// The clock and the results.
pub fn Element.board(self) -> Element { @named("g")[0] }

// What each row of a board says, as "rank|name|result".
pub fn Element.results(self) -> List<Text> {
  @named("g").map(row => row.named("text").map(cell => cell.text).join("|"))
}

// Checks the reader itself, since one that found nothing would let other tests pass.
test "elements nest, and have their text and numbers" {
  root = open("<svg><g class='a b' transform='translate(1.5 -2)'>x&amp;<path d='M0'/>y</g></svg>")
  [group] = root.of_class("b") else panic("there's one")
  expect group.text == "x&y" and group.numbers("transform") == [1.5, -2.0]
  expect group.named("path").size == 1 and root.named("path").is_empty()
}
