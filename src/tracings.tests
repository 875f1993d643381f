import math { pi }
import ./helpers { Percent, point, seconds, true_seconds }
import ./transforms

// The path is in meters, with y upward.
fn stroke_of(commands: Str) -> Stroke {
  strokes.of_path(commands)[0].map(curve => curve.transformed(transforms.scaling(1e6, 1e6)))
}

// On a course from (0, 0) to (8, -6).
fn traced(commands: Str) -> Track? {
  (start, finish) = (point(0.0, 0.0), point(8.0, -6.0))
  track(try oriented(stroke_of(commands), start, finish), start, finish)
}

fn time_of(commands: Str) -> F64 { seconds(traced(commands) else panic("it's a track"), 0.2) }

test "a stroke counts in either direction, if both ends are within 5%" {
  expect traced(each("M.3 .4L8.5 -6", "M8.5 -6L.3 .4"))?.points
    == [point(0.0, 0.0), point(8.0, -6.0)]
  expect traced(each("M.3 .401L8 -6", "M0 0L8.501 -6", "M0 0L8 -6z")) is none
}

test "the ends' shifts are shared out by length" {
  // The corner is 3 m along a line of 14.6 m, and the next is 11.2 m along.
  expect traced("M0 .4v-3h8.2V-6")?.points == [
    point(0.0, 0.0),
    point(-0.2 * 3.0 / 14.6, -2.6 - 0.4 * 11.6 / 14.6),
    point(8.2 - 0.2 * 11.2 / 14.6, -2.6 - 0.4 * 3.4 / 14.6),
    point(8.0, -6.0),
  ]
}

test "a line keeps its own corners, curves and hills" {
  line = traced("M0 0V-3L0 -3Q0 -5 2 -5T4 -4Q5 -5 6 -4T8 -6") else panic("it's a track")
  [corner] = List.filled_by(line.points.size, i => i).filter(i => line.corner(i) > 0.0)
    else panic("it has one corner")
  expect line.points[corner] == point(4.0, -4.0) and line.corner(corner).is_near(0.75 * pi, 0.01)
  expect line.points[corner..].map(at => at.y).max() == -3_750_000
}

// Over a hump, a curve costs less friction than corners along it do.
test "a hump takes the same time however many curves it's drawn with" {
  count = each(2, 50, 2000)
  var commands = "M0 0"
  for i in 0..count {
    (a, b) = (F64(i) / F64(count), F64(i + 1) / F64(count))
    commands.add(
      "Q{4.0 * (a + b)} {-1.5 * (a + b) - 3.0 * a * b} {8.0 * b} {-3.0 * b - 3.0 * b * b}"
    )
  }

  expect time_of(commands).is_near(time_of("M0 0Q4 -1.5 8 -6"), 0.0005)
}

test "a straight line pays nothing for being drawn with many points" {
  places = List.filled_by(30_001, i => "{8.0 * F64(i) / 3e4} {-6.0 * F64(i) / 3e4}")
  expect time_of("M{places.join(" ")}") == time_of("M0 0L8 -6")
  expect time_of("M0 0L8 -6").is_finite()
}

test "a line has to stay in the range of places, though what steers it needn't" {
  expect traced(each("M0 0L500 -500L8 -6", "M0 0Q0 -900 8 -6")) is not none
  expect traced(each("M0 0L500.001 0L8 -6", "M0 0Q0 -1100 8 -6", "M0 0C1e308 0 -1e308 0 8 -6"))
    is none
}

// The hump comes after a dip, since a typed track that began with one would be made to set off more
// steeply.
test "a drawn curve takes the time of the same curve typed" {
  places = List.filled_by(101, i => {
    t = F64(i) / 100.0
    (6.0 * t + 6.0 * t * t - 4.0 * t.powi(3), -15.0 * t + 27.0 * t * t - 18.0 * t.powi(3))
  })

  typed = seconds(helpers.track(places, :smooth), 0.2)
  expect time_of("M0 0C2 -5 6 -1 8 -6").is_near(typed, 0.001)
}

// These are in pixels, with y upward, on a sheet whose line runs from (0, 0) to (1000, -400).
const sheet_start = Vector { x: 0.0, y: 0.0 }
const sheet_finish = Vector { x: 1000.0, y: -400.0 }

type Across = Int where 0 <= it <= 9000
type Down = Int where 500 <= it <= 6000
data Corner { across: Across, down: Down }

fn Corner.place(self) -> Vector { Vector { x: F64(@across), y: F64(-@down) } / 10.0 }

type Pixels = Int where -10 <= it <= 10
data Handle { x: Pixels, y: Pixels }

fn Handle.offset(self) -> Vector { Vector { x: F64(@x), y: F64(@y) } }

table Scale | meters_per_pixel: F64 {
  hall      | 0.01
  paper     | 0.00025
  hill      | 0.4
}

type Grip = Percent where it <= 60

fn Scale.time_of(self, drawn: Stroke, grip: Grip) -> F64 {
  size = @meters_per_pixel
  placed = drawn.map(curve => curve.transformed(transforms.scaling(size * 1e6, size * 1e6)))
  line =
    track(placed, point(0.0, 0.0), point(1000.0 * size, -400.0 * size)) else panic("it's in range")
  seconds(line, F64(grip) / 100.0)
}

// This is the accuracy that README.md gives for a curve with no hairpin.
fn check_time(drawn: Stroke, scale: Scale, grip: Grip) {
  var exact: List<Vector> = [sheet_start]
  for curve in drawn {
    for step in 1..=1000 {
      t = (1.0 - (pi * F64(step) / 1000.0).cos()) / 2.0
      steered = (curve.leaving * (1.0 - t) + curve.arriving * t) * (3.0 * t * (1.0 - t))
      place = curve.from * (1.0 - t).powi(3) + steered + curve.to * t.powi(3)
      exact.push(place * scale.meters_per_pixel)
    }
  }

  (along, last) = (polylines.distances(exact), exact.size - 1)
  miss = sheet_finish * scale.meters_per_pixel - exact[last]
  fitted = List.filled_by(exact.size, i => exact[i] + miss * (along[i] / along[last]))
  (time, friction) = (scale.time_of(drawn, grip), F64(grip) / 100.0)
  doubt = 0.0005 + 0.005 * friction
  expect true_seconds(fitted, friction - doubt) - 0.001 <= time
  expect time <= true_seconds(fitted, friction + doubt) + 0.001
}

test "a corner with any short handles takes the time of its true curve" (
  corner: Corner,
  handles: (Handle, Handle),
  miss: Handle,
  scale: Scale,
  grip: Grip,
) {
  (at, end) = (corner.place(), sheet_finish + miss.offset() * 3.0)
  before = Bezier { ..Bezier.straight(sheet_start, at), arriving: at + handles.0.offset() }
  after = Bezier { ..Bezier.straight(at, end), leaving: at + handles.1.offset() }
  check_time([before, after], scale, grip)
}

type Rounding = Int where 1 <= it <= 10

test "a corner that's rounded by a few pixels takes the time of its true curve" (
  corner: Corner,
  pixels: Rounding,
  scale: Scale,
  grip: Grip,
) {
  at = corner.place()
  [from, to] = [sheet_start, sheet_finish].map(
    end => at + (end - at) * (F64(pixels) / (end - at).length())
  ) else panic("there are two")
  bend = Bezier { from, leaving: (from + at) / 2.0, arriving: (at + to) / 2.0, to }
  check_time(
    [Bezier.straight(sheet_start, from), bend, Bezier.straight(to, sheet_finish)],
    scale,
    grip,
  )
}

test "two straight pieces take the same time however they're written" (
  corner: Corner,
  scale: Scale,
  grip: Grip,
) {
  (x, y) = (corner.place().x, corner.place().y)
  plain = scale.time_of(strokes.of_path("M0 0L{x} {y}L1000 -400")[0], grip)
  for first in [
    "L{x} {y}",
    "T{x} {y}L{x} {y}",
    "Q{x} {y} {x} {y}",
    "C0 0 {x + 1e-12} {y} {x} {y}",
  ] {
    for second in ["L", "T", "Q{x} {y} ", "S1000 -400 ", "l0 1e-12T"] {
      time = scale.time_of(strokes.of_path("M0 0{first}{second}1000 -400")[0], grip)
      expect time == plain or time.is_near(plain, 2e-6)
    }
  }
}

test "a scribble that's smaller than a micrometer doesn't stop a bead" {
  scribble = "l3e-7 0c0 11e-7 0 -11e-7 -3e-7 0".repeat(2000)
  expect time_of("M0 0L2 -3L8 -6") <= time_of("M0 0L2 -3{scribble}L8 -6") < F64.infinity()
}
