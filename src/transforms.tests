test "each kind of transform takes (3, 4) where SVG says, and a list works from the right" {
  (attribute, x, y) = each(
    ("", 3.0, 4.0),
    ("none", 3.0, 4.0),
    ("matrix(1 2 3 4 5 6)", 20.0, 28.0),
    ("translate(1)", 4.0, 4.0),
    (" translate (1,-2) ", 4.0, 2.0),
    ("scale(2)", 6.0, 8.0),
    ("scale(2-1)", 6.0, -4.0),
    ("rotate(90)", -4.0, 3.0),
    ("rotate(90 1 1)", -2.0, 3.0),
    ("skewX(45)", 7.0, 4.0),
    ("skewY(45)", 3.0, 7.0),
    ("translate(1 1), scale(2)", 7.0, 9.0),
    ("scale(2)translate(1 1)", 8.0, 10.0),
  )

  expect (parse(attribute).apply(Vector { x: 3.0, y: 4.0 }) - Vector { x, y }).length() < 1e-12
}

test "a transform that can't be read is refused" {
  attribute = each("spin(1)", "rotate(1 2)", "scale()", "scale(1", "scale(1e999)", "scale(1) 2")
  expect parse(attribute) fails scan.ParseError { .. }
}
