import math { pi }
import ./descents
import ./helpers { point }
import ./transforms

// The path is in meters, with y upward.
fn stroke_of(commands: Str) -> Stroke {
  strokes.of_path(commands)[0].map(curve => curve.transformed(transforms.scaling(1e6, 1e6)))
}

// On a course from (0, 0) to (8, -6).
fn traced(commands: Str) -> Track? {
  (start, finish) = (point(0.0, 0.0), point(8.0, -6.0))
  track(try oriented(stroke_of(commands), start, finish), start, finish)
}

fn seconds(commands: Str) -> F64 {
  line = traced(commands) else panic("it's a track")
  F64(descents.descend(line, 0.2).finishing_time() else panic("it finishes")) / 1e6
}

test "a stroke counts in either direction, if both ends are within 5%" {
  expect traced(each("M.3 .4L8.5 -6", "M8.5 -6L.3 .4"))?.points
    == [point(0.0, 0.0), point(8.0, -6.0)]
  expect traced(each("M.3 .401L8 -6", "M0 0L8.501 -6", "M0 0L8 -6z")) is none
}

test "the ends' shifts are shared out by length" {
  // The corner is 3 m along a line of 14.6 m, and the next is 11.2 m along.
  expect traced("M0 .4v-3h8.2V-6")?.points == [
    point(0.0, 0.0),
    point(-0.2 * 3.0 / 14.6, -2.6 - 0.4 * 11.6 / 14.6),
    point(8.2 - 0.2 * 11.2 / 14.6, -2.6 - 0.4 * 3.4 / 14.6),
    point(8.0, -6.0),
  ]
}

test "a line keeps its own corners, curves and hills" {
  line = traced("M0 0V-3L0 -3Q0 -5 2 -5T4 -4Q5 -5 6 -4T8 -6") else panic("it's a track")
  [corner] = List.filled_by(line.points.size, i => i).filter(i => line.corner(i) > 0.0)
    else panic("it has one corner")
  expect line.points[corner] == point(4.0, -4.0) and line.corner(corner).is_near(0.75 * pi, 0.01)
  expect line.points[corner..].map(at => at.y).max() == -3_750_000
}

// Over a hump, a curve costs less friction than corners along it do.
test "a hump takes the same time however many curves it's drawn with" {
  count = each(2, 50, 2000)
  var commands = "M0 0"
  for i in 0..count {
    (a, b) = (F64(i) / F64(count), F64(i + 1) / F64(count))
    commands.add(
      "Q{4.0 * (a + b)} {-1.5 * (a + b) - 3.0 * a * b} {8.0 * b} {-3.0 * b - 3.0 * b * b}"
    )
  }

  expect seconds(commands).is_near(seconds("M0 0Q4 -1.5 8 -6"), 0.0005)
}

test "a straight line pays nothing for being drawn with many points" {
  places = List.filled_by(30_001, i => "{8.0 * F64(i) / 3e4} {-6.0 * F64(i) / 3e4}")
  expect seconds("M{places.join(" ")}") == seconds("M0 0L8 -6")
}

test "a line has to stay in the range of places, though what steers it needn't" {
  expect traced(each("M0 0L500 -500L8 -6", "M0 0Q0 -900 8 -6")) is not none
  expect traced(each("M0 0L500.001 0L8 -6", "M0 0Q0 -1100 8 -6", "M0 0C1e308 0 -1e308 0 8 -6"))
    is none
}

// The hump comes after a dip, since a typed track that began with one would be made to set off more
// steeply.
test "a drawn curve takes the time of the same curve typed" {
  places = List.filled_by(101, i => {
    t = F64(i) / 100.0
    (6.0 * t + 6.0 * t * t - 4.0 * t.powi(3), -15.0 * t + 27.0 * t * t - 18.0 * t.powi(3))
  })

  typed =
    descents.descend(helpers.track(places, :smooth), 0.2).finishing_time() else panic("it finishes")
  expect seconds("M0 0C2 -5 6 -1 8 -6").is_near(F64(typed) / 1e6, 0.001)
}
