import math { pi }
import ./helpers { point, track }

test "a place is only on a track if it's within a few micrometers of a piece" {
  vee = track([(0.0, 1.0), (1.0, 0.0), (2.0, 1.0)])
  claim vee.holds(point(0.5, 0.5)) and vee.holds(point(1.500002, 0.499998))
  claim not vee.holds(point(1.500003, 0.499998))
  claim not vee.holds(point(1.0, 1.0)) and not vee.holds(point(2.000001, 1.000001))
}

test "a turn of more than 20 degrees is a corner, even on a smooth track" {
  degrees = each(20.0, 21.0, -20.0, -21.0)
  angle = degrees.to_radians()
  path = [point(-1.0, 0.0), point(0.0, 0.0), point(angle.cos(), angle.sin())]
  expect Track.joining(path, :smooth) is some(bent)
    and (bent.corner(1) > 0.0) == (degrees.abs() > 20.0)
}

test "joints that round to one point turn through all of their swings" {
  (middle, up) = (Vector { x: 10.0, y: 0.0 }, Vector { x: 0.0, y: 1.0 })
  path = [
    Joint { at: middle * 0.0 },
    Joint { at: middle },
    Joint { at: middle + up * 0.1, meeting: :swing([up]) },
    Joint { at: middle + up * 0.2, meeting: :swing([up * -1.0]) },
    Joint { at: middle + up * 0.3 },
    Joint { at: middle * 2.0 },
  ]

  line = Track.jointed(path) else panic("it has a length")
  expect line.points.size == 3 and line.corner(1).is_near(2.0 * pi, 1e-12)
  expect Track.jointed(path[1..5]) is none
}
