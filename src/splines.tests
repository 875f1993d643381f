import math { pi }
import ./descents
import ./helpers { Percent, Small, friction_of, point, seconds, track, true_seconds }
import ./tracks { Curvature }

fn smooth(path: [Point]) -> Track { typed_track(path, :smooth) else panic("it has a length") }

test "a straight track keeps its corners, and drops a repeated point" {
  ramp = track([(0.0, 1.0), (0.0, 0.0), (0.0, 0.0), (2.0, 0.0)])
  expect ramp.points == [point(0.0, 1.0), point(0.0, 0.0), point(2.0, 0.0)]
  expect ramp.corner(1).is_near(pi / 2.0, 1e-12)
  expect ramp.curvature(0, 1) == Curvature { first_half: 0.0, second_half: 0.0 }
}

test "one place isn't a track" {
  expect typed_track([], :smooth) is none
  expect typed_track([point(1.0, 1.0), point(1.0, 1.0)], :smooth) is none
}

test "a smooth track through points of a circle follows the circle" {
  bowl = track(
    List.filled_by(13, i => {
      angle = pi * F64(i) / 12.0
      (-2.0 * angle.cos(), -2.0 * angle.sin())
    }),
    :smooth,
  )

  for i in 1..bowl.points.size {
    expect bowl.points[i].vector().length().is_near(2e6, 1000.0)
    expect bowl.corner(i) == 0.0
  }

  // This is midway between two of the points. At one of them, the curve is 5% tighter.
  at = bowl.points.partition_point(each => each.x < -260_000)
  expect (bowl.curvature(at, at + 1).first_half * 2e6).is_near(1.0, 0.05)
  expect bowl.curvature(at + 1, at).first_half == -bowl.curvature(at, at + 1).second_half
}

test "a smooth track that doubles back has a corner there" {
  hairpin = track([(0.0, 2.0), (1.0, 0.0), (0.0, 2.0)], :smooth)
  expect hairpin.corner(hairpin.points.size / 2) > 3.0
}

test "a smooth track may pass its finish on the way" {
  there_and_back = track([(0.0, 0.0), (0.0, 1.0), (0.0, 0.0), (0.0, 1.0)], :smooth)
  expect there_and_back.points.count(each => each == point(0.0, 1.0)) == 2
}

test "a smooth track passes through its points, in order" (places: List<(Small, Small)>) {
  var knots = places.map(((x, y)) => point(F64(x), F64(y)))
  knots.dedup()
  if knots.size < 2 { return }
  curve = smooth(knots)
  expect curve.start() == knots[0] and curve.finish() == knots.last()

  var passed = 0
  for each in curve.points {
    if knots.get(passed) == each { passed += 1 }
  }

  expect passed == knots.size
}

test "a slide that only goes down leaves the start, and finishes" {
  ann = track([(0.0, 5.0), (5.0, 4.0), (10.0, 0.0)], :smooth)
  expect descents.descend(ann, each(0.0, 0.1)) is :finished(_)
}

test "a shelf between two drops has no hill on it" {
  cy = track([(0.0, 5.0), (0.5, 4.5), (6.0, 4.4), (6.5, 1.0), (10.0, 0.0)], :smooth)
  shelf = cy.points.find(point(0.5, 4.5)) else panic("it passes through its places")
  expect cy.points[shelf..].map(at => at.y).max() == 4_500_000
  expect descents.descend(cy, 0.0) is :finished(_)
}

fn keeps_place(depth: F64, gap: F64, lines: Lines) -> Bool {
  track([(0.0, 0.0), (1.0, -depth), (1.0 + gap, -depth), (3.0, -depth)], lines).points
    .has(point(1.0 + gap, -depth))
}

test keeps_place {
  1.0, 0.005, :smooth      => false
  1.0, 0.006, :smooth      => true
  5.0, 0.012, :smooth      => false
  5.0, 0.013, :smooth      => true
  5.0, 0.000001, :straight => true
}

// The curve itself, in meters, in steps that are too short to matter and with nothing rounded.
fn true_curve(knots: [Point], tangents: [Vector]) -> List<Vector> {
  var curve: List<Vector> = [knots[0].vector() / 1e6]
  for span in 0..knots.size - 1 {
    (from, to) = (knots[span].vector() / 1e6, knots[span + 1].vector() / 1e6)
    (leaving, arriving) = (tangents[span], tangents[span + 1])
    for step in 1..=3000 {
      t = (1.0 - (pi * F64(step) / 3000.0).cos()) / 2.0
      swing = (leaving * (1.0 - t) - arriving * t) * (t * (1.0 - t) * (to - from).length())
      curve.push(from + (to - from) * (t * t * (3.0 - 2.0 * t)) + swing)
    }
  }

  curve
}

// How far the curve turns before it's a micrometer from its first direction. Places are whole
// micrometers, so no track can tell the slope at its start more closely than this.
fn hidden_turn(curve: [Vector]) -> F64 {
  first = curve[1] - curve[0]
  for i in 2..curve.size {
    way = curve[i] - curve[0]
    if way.length() * first.angle_to(way).abs() > 1e-6 {
      return first.angle_to(curve[i] - curve[i - 1]).abs()
    }
  }

  0.0
}

// Whether it has a bend with a radius under a millimeter. The tip of one can hook to the side by
// less than a micrometer, which no track can follow, and friction goes by the angle and not by the
// size.
fn has_hairpin(curve: [Vector]) -> Bool {
  for i in 2..curve.size {
    step = curve[i] - curve[i - 1]
    if (curve[i - 1] - curve[i - 2]).angle_to(step).abs() * 0.001 > step.length() { return true }
  }

  false
}

type Across = Int where -20 <= it <= 100
type Down = Int where 1 <= it <= 60
type Through = List<(Across, Down)> where 1 <= it.size <= 6

fn knots_of(places: Through) -> List<Point> {
  through = places.map(((x, y)) => point(F64(x) / 10.0, F64(-y) / 10.0))
  var knots = [point(0.0, 0.0)] + through + [point(10.5, -6.5)]
  knots.dedup()
  knots
}

// Near a stall, the least change in friction changes the time a lot. So the time has to be between
// the true ones for a little less friction and a little more, and that covers stalls too.
fn check_time(places: Through, grip: Percent) {
  knots = knots_of(places)
  friction = friction_of(grip)
  time = seconds(smooth(knots), friction)
  curve = true_curve(knots, steered_tangents(knots))
  doubt = 0.0005 + hidden_turn(curve) + friction * if has_hairpin(curve) { 0.05 } else { 0.005 }
  expect true_seconds(curve, friction - doubt) - 0.001 <= time
  expect time <= true_seconds(curve, friction + doubt) + 0.001
}

test "any smooth track takes the time of its true curve" (places: Through, grip: Percent) {
  check_time(places, grip)
}

test "a level start, a tight S and hairpins take the times of their true curves" {
  check_time([(-1, 1), (0, 2)], 0)
  check_time([(-14, 50), (-14, 51), (-13, 51)], 40)
  check_time([(3, 2), (100, 60), (99, 59)], 0)
  check_time([(18, 22), (19, 52), (18, 21)], 17)
  check_time([(28, 28), (27, 55), (28, 29)], 23)
  check_time([(0, 5), (8, 5), (0, 5)], 27)
}

type Step = Int where -1000 <= it <= 1000

test "places in a line make no bends" (step: (Step, Step), gaps: List<Down>) {
  if step == (0, 0) { return }
  var knots: List<Point> = [point(0.0, 0.0)], steps = 0
  for gap in [1] + gaps.first_items(6) {
    steps += gap
    knots.push(Point { x: step.0 * steps * 1000, y: step.1 * steps * 1000 })
  }

  line = smooth(knots)
  expect line.points.all(at => at.x * step.1 == at.y * step.0)
}

// Places on a coarse grid, where level stretches, peaks and turns back are common. Its rows are
// from a micrometer to a meter apart.
data Sketch { places: Places, squashing: Squashing }
type Places = List<(Small, Small)> where 2 <= it.size <= 7
type Squashing = Int where 0 <= it <= 6

// The start is at (0, 0), `lift` rows above the middle of the grid, and no other place is there.
fn Sketch.path(self, lift: Int = 0) -> List<Point> {
  row = 10.pow(6 - @squashing)
  var path: List<Point> = [point(0.0, 0.0)]
  path += @places.map(((x, y)) => Point { x: x * 1_000_000, y: (y - lift) * row })
  path.push(Point { x: 4_500_000, y: (@places[0].0 - lift) * row })
  path.dedup()
  path
}

test "a smooth track is never above both of two neighboring places" (sketch: Sketch) {
  knots = thinned(sketch.path(each(0, 5)))
  var next = 1
  for at in smooth(knots).points[1..] {
    expect at.y <= max(knots[next - 1].y, knots[next].y)
    if at == knots[next] { next = min(next + 1, knots.size - 1) }
  }
}

test "with no friction, any typed track below its start finishes" (sketch: Sketch) {
  expect descents.descend(smooth(sketch.path(5)), 0.0) is :finished(_)
}

// How far a direction points below the level, in radians, whether to the left or to the right.
fn dive(way: Vector) -> F64 { (-way.y).atan2(way.x.abs()) }

// The first piece may stray a micrometer from the curve. So it can end about 5 from the line that
// the curve sets off along, and 6 once that's rounded.
test "a smooth track sets off at least as steeply as the line to its first place" (sketch: Sketch) {
  knots = thinned(sketch.path(5))
  way = smooth(knots).points[1].vector()
  expect way.y < 0.0 and (dive(knots[1].vector()) - dive(way)) * way.length() <= 6.0
}

fn corners(line: Track) -> List<F64> { List.filled_by(line.points.size, i => line.corner(i)) }

// Between places that are a centimeter apart, a bend can be so tight that it counts as a corner.
test "a smooth track has no corner unless its places crowd or nearly double back" (sketch: Sketch) {
  knots = thinned(sketch.path(each(0, 5)))
  outline = Track.joining(knots, :straight) else panic("it has a length")
  if corners(outline).any(corner => corner > 150.0.to_radians()) { return }
  for i in 1..knots.size {
    if knots[i - 1].offset_to(knots[i]).length() < 500_000.0 { return }
  }

  expect corners(smooth(knots)).all(corner => corner == 0.0)
}

test "a sharp peak stays round when it's leveled" {
  // The turn at (3, 0.2) is of 149 degrees, and its natural tangent points straight up.
  zigzag = track([(0.0, 0.0), (2.0, -0.4), (4.0, -0.4), (3.0, 0.2), (4.5, 0.2)], :smooth)
  expect corners(zigzag).all(corner => corner == 0.0)
}

// The highest that each span of a true curve rises above both of its ends, in micrometers.
fn hills(knots: [Point], tangents: [Vector]) -> List<F64> {
  curve = true_curve(knots, tangents)
  List.filled_by(knots.size - 1, span => {
    top = curve[span * 3000..=(span + 1) * 3000].map(at => at.y).max() else panic("it has points")
    top * 1e6 - F64(max(knots[span].y, knots[span + 1].y))
  })
}

test "a curve is only changed where it breaks a rule" (places: Through) {
  knots = knots_of(places)
  natural = List.filled_by(knots.size, i => natural_tangent(knots, i))
  steered = steered_tangents(knots)
  shortfall = dive(knots[1].vector()) - dive(natural[0])
  if shortfall > 1e-9 {
    expect steered[0].angle_to(knots[1].vector()).abs() < 1e-9
  } else if shortfall < -1e-9 {
    expect steered[0] == natural[0]
    if hills(knots, natural).all(height => height < 0.001) { expect steered == natural }
  }

  // The curve itself has no hills, and doesn't just have them cut off. One that's lower than a
  // piece may stray from it, at 15 m from the start, can go unseen.
  expect hills(knots, steered).all(height => height < 300.0)
}

test "leveling one span leaves no hill on its neighbor" {
  // Once the first span is leveled, the second no longer sets off steeply enough to stay low.
  var knots: List<Point> = [
    point(0.0, 5.0),
    point(6.5, 4.9),
    point(9.0, 4.6),
    point(9.5, 1.5),
    point(10.0, 0.0),
  ]
  if each(false, true) { knots.reverse() }
  expect hills(knots, steered_tangents(knots)).all(height => height < 1.0)
}
