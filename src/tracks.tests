import math { pi }
import ./helpers { point, track }

type Small = Int where -4 <= it <= 4

test "a straight drawing keeps its corners, and drops a repeated point" {
  ramp = track([(0.0, 1.0), (0.0, 0.0), (0.0, 0.0), (2.0, 0.0)])
  expect ramp.points == [point(0.0, 1.0), point(0.0, 0.0), point(2.0, 0.0)]
  expect ramp.corner(1).is_near(pi / 2.0, 1e-12)
  expect ramp.curvature(0, 1) == Curvature { first_half: 0.0, second_half: 0.0 }
}

test "one place isn't a track" {
  expect Track.drawn([], :smooth) is none
  expect Track.drawn([point(1.0, 1.0), point(1.0, 1.0)], :smooth) is none
}

test "a smooth drawing through points of a circle follows the circle" {
  bowl = track(
    List.filled_by(13, i => {
      angle = pi * F64(i) / 12.0
      (-2.0 * angle.cos(), -2.0 * angle.sin())
    }),
    :smooth,
  )

  for i in 1..bowl.points.size {
    expect bowl.points[i].vector().length().is_near(2e6, 1000.0)
    expect bowl.corner(i) == 0.0
  }

  expect (bowl.curvature(100, 101).first_half * 2e6).is_near(1.0, 0.05)
  expect bowl.curvature(101, 100).first_half == -bowl.curvature(100, 101).second_half
}

test "a smooth drawing that doubles back has a corner there" {
  hairpin = track([(0.0, 2.0), (1.0, 0.0), (0.0, 2.0)], :smooth)
  expect hairpin.corner(hairpin.points.size / 2) > 3.0
}

test "a smooth drawing may pass its finish on the way" {
  there_and_back = track([(0.0, 0.0), (0.0, 1.0), (0.0, 0.0), (0.0, 1.0)], :smooth)
  expect there_and_back.points.count(each => each == point(0.0, 1.0)) == 2
}

test "a smooth drawing passes through its points, in order" (places: List<(Small, Small)>) {
  var knots = places.map(((x, y)) => point(F64(x), F64(y)))
  knots.dedup()
  if knots.size < 2 { return }
  curve = Track.drawn(knots, :smooth) else panic("it has a length")
  expect curve.start() == knots[0] and curve.finish() == knots.last()

  var passed = 0
  for each in curve.points {
    if knots.get(passed) == each { passed += 1 }
  }

  expect passed == knots.size
}

test "a place is only on a track if it's within a few micrometers of a piece" {
  vee = track([(0.0, 1.0), (1.0, 0.0), (2.0, 1.0)])
  claim vee.holds(point(0.5, 0.5)) and vee.holds(point(1.500002, 0.499998))
  claim not vee.holds(point(1.500003, 0.499998))
  claim not vee.holds(point(1.0, 1.0)) and not vee.holds(point(2.000001, 1.000001))
}

fn keeps_place(depth: F64, gap: F64, lines: Lines) -> Bool {
  track([(0.0, 0.0), (1.0, -depth), (1.0 + gap, -depth), (3.0, -depth)], lines).points
    .has(point(1.0 + gap, -depth))
}

test keeps_place {
  1.0, 0.005, :smooth      => false
  1.0, 0.006, :smooth      => true
  5.0, 0.012, :smooth      => false
  5.0, 0.013, :smooth      => true
  5.0, 0.000001, :straight => true
}

test "a turn of more than 20 degrees is a corner, even on a smooth track" {
  degrees = each(20.0, 21.0, -20.0, -21.0)
  angle = degrees.to_radians()
  path = [point(-1.0, 0.0), point(0.0, 0.0), point(angle.cos(), angle.sin())]
  expect Track.joining(path, :smooth) is some(bent)
    and (bent.corner(1) > 0.0) == (degrees.abs() > 20.0)
}
