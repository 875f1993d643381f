const saved = """
  \u{FEFF}<?xml version='1.0'?>
  <!DOCTYPE svg PUBLIC "a>b" 'c' [ <!-- it's --> <!ENTITY ns "<x>"> ]>
  <svg><!-- <path/> --><style><![CDATA[ <path/> ]]></style>
  <g a = "1>2" ed:b='&#77;&amp;"'>Zoë<path /></g ><circle/></svg>
  """

fn outline(source: [u8]) -> Text {
  tags = read(source) catch _ { return "refused" }
  tags.map(tag => "{tag.parent else -1}:{tag.name}").join(" ")
}

test "an editor's file is read as its elements" {
  expect outline(saved) == "-1:svg 0:style 0:g 2:path 0:circle"
  expect read(saved)[2].attributes == Map.of_pairs([("a", "1>2"), ("ed:b", "M&\"")])
}

test "a file may be in UTF-16 or Latin-1" {
  is_big = each(false, true)
  var wide = List<u8>()
  for unit in saved.to_utf16() {
    wide.extend(if is_big { unit.be_bytes() } else { unit.le_bytes() })
  }

  expect outline(wide) == outline(saved)
  expect outline(concat(["<svg>Zo", [0xEB], "</svg>"])) == "-1:svg"
}

test "a file that's cut off anywhere is refused" {
  expect outline(saved.bytes[..each(0..saved.size)]) == "refused"
}

test "tags have to nest in one element, and attributes have to be whole" {
  source = each(
    "text",
    "<a></b>",
    "<a><b></a></b>",
    "</a>",
    "<a/><a/>",
    "<a/>x",
    "<a b/>",
    "<a b=1/>",
    "<a b='' b=''/>",
    "<a><></></a>",
  )
  expect outline(source) == "refused"
}
