const saved = """
  \u{FEFF}<?xml version='1.0'?>
  <!DOCTYPE svg PUBLIC "a>b" 'c' [ <!-- it's --> <!ENTITY ns "<x>"> ]>
  <svg><!-- <path/> --><style><![CDATA[ <path/> ]]></style>
  <g a = "1>2" ed:b='&#77;&amp;"'>Zoë<path /></g ><circle/></svg>
  """

fn outline(source: [u8]) -> Text {
  tags = read(source, expanded: []) catch _ { return "refused" }
  tags.map(tag => "{tag.parent else -1}:{tag.name}").join(" ")
}

test "an editor's file is read as its elements" {
  expect outline(saved) == "-1:svg 0:style 0:g 2:path 0:circle"
  expect read(saved, expanded: [])[2].attributes == Map.of_pairs([("a", "1>2"), ("ed:b", "M&\"")])
}

test "a file may be in UTF-16 or Latin-1" {
  is_big = each(false, true)
  var wide = List<u8>()
  for unit in saved.to_utf16() {
    wide.extend(if is_big { unit.be_bytes() } else { unit.le_bytes() })
  }

  expect outline(wide) == outline(saved)
  expect outline(concat(["<svg>Zo", [0xEB], "</svg>"])) == "-1:svg"
}

test "a file that's cut off anywhere is refused" {
  expect outline(saved.bytes[..each(0..saved.size)]) == "refused"
}

test "tags have to nest in one element, and attributes have to be whole" {
  source = each(
    "text",
    "<a></b>",
    "<a><b></a></b>",
    "</a>",
    "<a/><a/>",
    "<a/>x",
    "<a b/>",
    "<a b=1/>",
    "<a b='' b=''/>",
    "<a><></></a>",
  )
  expect outline(source) == "refused"
}

const doctype = """
  <!DOCTYPE svg [
    <!-- <!ENTITY remark "x"> -->
    <!ENTITY a "first"><!ENTITY a "second"><!ENTITY empty ''><!ENTITY copy "mine">
    <!ENTITY
      é.x-1 '"]>' >
    <!ENTITY amp "&#38;#38;"><!ENTITY escapes "&amp;a;&#65;&quot;50%;">
    <!ENTITY outside SYSTEM "x"><!ENTITY outside "x"><!ENTITY public PUBLIC "x" "y">
    <!ENTITY built "x&a;"><!ENTITY own "&own;"><!ENTITY sly "&#38;a;"><!ENTITY broken "&b;">
    <!ENTITY copied "&copy;"><!ENTITY % piece "x"><!ENTITY whole "%piece;">
  ]>
  """

fn value_of(attribute: Str, written: Str) -> Text {
  source = "{doctype}<svg><!ENTITY tardy 'x'><g {attribute}='{written}'/></svg>"
  tags = read(source, expanded: ["style", "display"]) catch _ { return "refused" }
  tags[1].get(attribute)
}

test "in a style or a display, an entity stands for the plain text that's declared first" {
  (written, meant) = each(
    ("&a;&empty;:&a;", "first:first"),
    ("&copy;", "mine"),
    ("&é.x-1;", `"]>`),
    ("&escapes;", `&a;A"50%;`),
  )

  expect value_of(each("style", "display"), written) == meant
}

test "any other entity is refused there, and left as it's written elsewhere" {
  name = each(
    "b",
    "A",
    "notb",
    "remark",
    "tardy",
    "outside",
    "public",
    "built",
    "own",
    "sly",
    "broken",
    "copied",
    "piece",
    "whole",
  )
  expect value_of(each("style", "display"), "x&{name};") == "refused"
  expect value_of("id", "&a;&{name};&copy;") == "&a;&{name};©"
}

test "a name that only begins like an escape isn't one" {
  expect value_of("style", each("&not-b;", "&amp_1;")) == "refused"
}

test "escapes and bare ampersands are read alike in every attribute" {
  written = "&amp;a; &#38;a; &#x41;&colon;&semi;&nbsp;&lt & &; url(?b&c=1);&"
  expect value_of(each("style", "display", "id"), written)
    == "&a; &a; A:;\u{A0}< & &; url(?b&c=1);&"
}
