import ./helpers { point, track }

test "a place is only on a track if it's within a few micrometers of a piece" {
  vee = track([(0.0, 1.0), (1.0, 0.0), (2.0, 1.0)])
  claim vee.holds(point(0.5, 0.5)) and vee.holds(point(1.500002, 0.499998))
  claim not vee.holds(point(1.500003, 0.499998))
  claim not vee.holds(point(1.0, 1.0)) and not vee.holds(point(2.000001, 1.000001))
}

test "a turn of more than 20 degrees is a corner, even on a smooth track" {
  degrees = each(20.0, 21.0, -20.0, -21.0)
  angle = degrees.to_radians()
  path = [point(-1.0, 0.0), point(0.0, 0.0), point(angle.cos(), angle.sin())]
  expect Track.joining(path, :smooth) is some(bent)
    and (bent.corner(1) > 0.0) == (degrees.abs() > 20.0)
}
