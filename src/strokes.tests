fn shown(place: Vector) -> Text { "{place.x.round_to(6) + 0.0},{place.y.round_to(6) + 0.0}" }

// Every point of every curve.
fn in_full(commands: Str) -> List<List<Text>> {
  of_path(commands).map(
    stroke => stroke.map(
      curve => [curve.from, curve.leaving, curve.arriving, curve.to]
        .map(place => shown(place))
        .join(" ")
    )
  )
}

fn at(curve: Bezier, t: F64) -> Vector {
  u = 1.0 - t
  curve.from * (u * u * u)
    + (curve.leaving * u + curve.arriving * t) * (3.0 * u * t)
    + curve.to * (t * t * t)
}

test "a path has a stroke for each subpath that draws something" {
  expect in_full("M9 9M1 2L3 4C5 6 7 8 9 0M0 0L1 1")
    == [["1,2 1,2 3,4 3,4", "3,4 5,6 7,8 9,0"], ["0,0 0,0 1,1 1,1"]]
  expect of_path(each("", " ", "none", "M1 1", "M1 1z")).is_empty()
}

test "every other command is short for those" {
  (short, long) = each(
    ("M1 2 3 4 5 6", "M1 2L3 4L5 6"),
    ("m1 2 3 4l1 1 1 1m1 0 1 0", "M1 2L4 6L5 7L6 8M7 8L8 8"),
    ("M1 2H5V7h1 1v-2", "M1 2L5 2L5 7L6 7L7 7L7 5"),
    ("M1 2H5zl1 1Zm1 0h1", "M1 2L5 2L1 2M1 2L2 3L1 2M2 2L3 2"),
    ("M1 1c0 1 1 2 2 2s2 1 2 2S6 6 7 7", "M1 1C1 2 2 3 3 3C4 3 5 4 5 5C5 6 6 6 7 7"),
    ("M0 0Q3 6 9 0", "M0 0C2 4 5 4 9 0"),
    ("M1 1q1 1 2 0t2 0T7 1", "M1 1Q2 2 3 1Q4 0 5 1Q6 2 7 1"),
    ("M0 0Q1 1 2 0S3 1 4 0T6 0", "M0 0Q1 1 2 0C2 0 3 1 4 0Q4 0 6 0"),
    ("M0 0C1 1 2 1 3 0H4S5 1 6 0", "M0 0C1 1 2 1 3 0L4 0C4 0 5 1 6 0"),
    ("M1 1a-2,2,0,011,1", "M1 1A2 2 0 0 1 2 2"),
    ("M0 0A0 5 0 0 0 4 0", "M0 0L4 0"),
    ("M0 0A1 1 0 0 0 4 0", "M0 0A2 2 0 0 0 4 0"),
    ("M0 0A1e15 1e15 0 0 0 3 0", "M0 0C1 0 2 0 3 0"),
  )

  expect in_full(short) == in_full(long)
}

test "a polyline is one stroke of straight pieces" {
  expect of_polyline(" 1,2 3 4,5-6 ") == of_path("M1 2L3 4L5 -6")
  expect of_polyline(each("", "1,2")).is_empty()
}

type Degrees = Int where 0 <= it < 360
type Sweep = Int where 1 <= it < 360
type Radius = Int where 1 <= it <= 9

test "an arc follows its ellipse, the right way round" (
  radii: (Radius, Radius),
  tilt: Degrees,
  first: Degrees,
  sweep: Sweep,
  is_clockwise: Bool,
) {
  (width, height, turn) = (F64(radii.0), F64(radii.1), F64(tilt).to_radians())
  signed = F64(if is_clockwise { sweep } else { -sweep })
  ends = [F64(first), F64(first) + signed].map(degrees => {
    rotation(turn).apply(Vector {
      x: width * degrees.to_radians().cos(),
      y: height * degrees.to_radians().sin(),
    })
  })

  flags = "{if sweep > 180 { 1 } else { 0 }} {if is_clockwise { 1 } else { 0 }}"
  arc = of_path(
    "M{ends[0].x} {ends[0].y}A{width} {height} {tilt} {flags} {ends[1].x} {ends[1].y}"
  )[0]
  to_circle = scaling(1.0 / width, 1.0 / height).after(rotation(-turn))
  for curve in arc {
    expect to_circle.apply(at(curve, 0.2)).length().is_near(1.0, 1e-6)
  }

  turned = arc.sum(curve => to_circle.apply(curve.from).angle_to(to_circle.apply(curve.to)))
  expect turned.is_near(signed.to_radians(), 1e-6)
}

test "what can't be read is refused" {
  expect of_path(
    each("L1 1", "M1", "M1 1L2", "M1 1X", "M1 1é", "M1 1z2 2", "M1 1A1 1 0 2 0 3 3", "M1 1L1e999 0")
  ) fails scan.ParseError { .. }
  expect of_polyline(each("1 2 3", "1 2 x")) fails scan.ParseError { .. }
}
