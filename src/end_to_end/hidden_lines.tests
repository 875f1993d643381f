// Lines that are hidden in a drawing, directly or through an entity.
import server/scenarios
import /src/main { ann, check_refused, check_table, on_sheet, plain_course }

test "a student doesn't race a line that they hid" with scenarios {
  (bend, ramp) = ("<path d='M100 100 300 400 1100 500'/>", "d='M100 100L1100 500'")
  hidden_layer =
    "<g style='opacity:1; display: none'><g style='display:inline'><path {ramp}/></g></g>"
  shown_layer = "<g style='display:inline'><path style='fill:none;stroke:#000' {ramp}/></g>"
  hidden_circles = on_sheet("</g>{bend}")
    .replace("<circle id='start'", "<g style='display:none'><circle id='start'")

  handed_in: List<(Text, Text)> = [
    ("Ann.svg", on_sheet("{bend}{hidden_layer}")),
    ("Bo.svg", on_sheet("{bend}<path display='none' {ramp}/><defs><path {ramp}/></defs>")),
    ("Cy.svg", on_sheet("{bend}{shown_layer}")),
    ("Di.svg", hidden_circles),
  ]

  expected = """
    Rank  Name           Time  Notes
          Challenger  2.030 s  no adjustment helped
       1  Ann         2.134 s
       1  Bo          2.134 s
       1  Di          2.134 s
       4  Cy          2.808 s
    """

  _ = check_table(plain_course, expected, handed_in)
}

test "a drawing whose only line is hidden is refused" with scenarios {
  hid = on_sheet("<g style='display:none'><path d='M100 100 300 400 1100 500'/></g>")
  refusal =
    "slide: Hid.svg: it has no line with one end near the start and the other near the finish\n"
  check_refused(plain_course, refusal, [("Ann.svg", ann), ("Hid.svg", hid)])
}

fn with_entities(strokes: Str) -> Text {
  declared =
    `<!ENTITY st0 "display:none;"><!ENTITY st1 'fill:none;stroke:#000;'><!ENTITY off "none">`
  "<!DOCTYPE svg [{declared}]>{on_sheet(strokes)}"
}

test "a line that's hidden by an entity isn't raced" with scenarios {
  (bend, ramp) = ("d='M100 100 300 400 1100 500'", "d='M100 100L1100 500'")
  handed_in: List<(Text, Text)> = [
    ("Ann.svg", with_entities("<path {bend}/><g style='&st0;'><path {ramp}/></g>")),
    ("Bo.svg", with_entities("<path {bend}/><path display='&off;' {ramp}/>")),
    ("Cy.svg", with_entities("<path {bend}/><path style='&st1;' {ramp}/>")),
    ("Di.svg", with_entities("<path style='&st1;' {bend}/><path style='&st1;&st0;' {ramp}/>")),
  ]

  expected = """
    Rank  Name           Time  Notes
          Challenger  2.030 s  no adjustment helped
       1  Ann         2.134 s
       1  Bo          2.134 s
       1  Di          2.134 s
       4  Cy          2.808 s
    """

  _ = check_table(plain_course, expected, handed_in)
}

test "a drawing is refused if an entity hides its only line, or is undeclared" with scenarios {
  (bend, ramp) = ("d='M100 100 300 400 1100 500'", "d='M100 100L1100 500'")
  handed_in: List<(Text, Text)> = [
    ("Ann.svg", ann),
    ("Hid.svg", with_entities("<g style='&st0;'><path {ramp}/></g>")),
    ("Odd.svg", with_entities("<path {bend}/><path style='&st9;' {ramp}/>")),
  ]

  expected = """
    slide: Hid.svg: it has no line with one end near the start and the other near the finish
    slide: Odd.svg: it's malformed, in line 3: the entity "st9" isn't declared as plain text

    """

  check_refused(plain_course, expected, handed_in)
}
