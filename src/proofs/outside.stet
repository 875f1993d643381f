// Half of `touches_is_exact`: the test misses no contact.
part of obstacles

// A line that passes the test has no point in the obstacle, at its ends or anywhere between.
proof fn untouched_means_outside(obstacle: Obstacle, a: Point, b: Point, part: Int, whole: Int) {
  require 0 <= part <= whole, whole > 0

  claim if not obstacle.touches(a, b) { not covers(obstacle, a, b, part, whole) }

  match obstacle {
    :circle(circle) => if not circle.touches(a, b) { outside_circle(circle, a, b, part, whole) }
    :rectangle(box) => if not box.touches(a, b) { outside_rectangle(box, a, b, part, whole) }
  }
}

spec fn squared(x: Int, y: Int) -> Int { x * x + y * y }

proof fn between(from: Int, to: Int, part: Int, whole: Int) {
  require 0 <= part <= whole

  claim min(from, to) * whole <= from * whole + (to - from) * part <= max(from, to) * whole
}

proof fn outside_circle(circle: Circle, a: Point, b: Point, part: Int, whole: Int) {
  require 0 <= part <= whole, whole > 0, not circle.touches(a, b)

  claim not covers(:circle(circle), a, b, part, whole)

  (x, y, run, rise) = (a.x - circle.center.x, a.y - circle.center.y, b.x - a.x, b.y - a.y)
  radius = circle.radius
  along = -(x * run + y * rise)
  if min(x, x + run) > radius or max(x, x + run) < -radius {
    beside(x, y, run, rise, radius, part, whole)
  } else if along <= 0 {
    heading_away(x, y, run, rise, radius, part, whole)
  } else if along >= squared(run, rise) {
    heading_away(x + run, y + rise, -run, -rise, radius, whole - part, whole)
  } else {
    passing_by(x, y, run, rise, radius, part, whole)
  }
}

// Whether the point that's `part / whole` of (run, rise) from (x, y) is outside a circle at (0, 0).
spec fn is_beyond(x: Int, y: Int, run: Int, rise: Int, radius: Int, part: Int, whole: Int) -> Bool {
  squared(x * whole + run * part, y * whole + rise * part) > radius * radius * whole * whole
}

proof fn beside(x: Int, y: Int, run: Int, rise: Int, radius: Int, part: Int, whole: Int) {
  require 0 <= part <= whole, whole > 0, radius >= 0
  require min(x, x + run) > radius or max(x, x + run) < -radius

  claim is_beyond(x, y, run, rise, radius, part, whole)

  longer(x * whole + run * part, y * whole + rise * part, radius * whole)
}

proof fn longer(x: Int, y: Int, radius: Int) {
  require x.abs() > radius >= 0

  claim squared(x, y) > radius * radius
}

proof fn heading_away(x: Int, y: Int, run: Int, rise: Int, radius: Int, part: Int, whole: Int) {
  require part >= 0, whole > 0, x * run + y * rise >= 0, squared(x, y) > radius * radius

  claim is_beyond(x, y, run, rise, radius, part, whole)
}

proof fn passing_by(x: Int, y: Int, run: Int, rise: Int, radius: Int, part: Int, whole: Int) {
  require whole > 0
  require (x * rise - y * run) * (x * rise - y * run) > radius * radius * squared(run, rise)

  claim is_beyond(x, y, run, rise, radius, part, whole)

  (across, up) = (x * whole + run * part, y * whole + rise * part)
  (aside, along) = (x * rise - y * run, across * run + up * rise)
  length = squared(run, rise)

  // Lagrange's identity splits the distance into parts along the line and at right angles to it.
  prove squared(across, up) * length == aside * aside * whole * whole + along * along
  prove aside * aside * whole * whole > radius * radius * length * whole * whole
  prove along * along >= 0 and length >= 0
}

proof fn outside_rectangle(box: Rectangle, a: Point, b: Point, part: Int, whole: Int) {
  require 0 <= part <= whole, whole > 0, not box.touches(a, b)

  claim not covers(:rectangle(box), a, b, part, whole)

  between(a.x, b.x, part, whole)

  // A covered point would contradict the test of the four corners.
  if covers(:rectangle(box), a, b, part, whole) {
    (run, rise) = (b.x - a.x, b.y - a.y)
    (left, right) = (box.low.x - a.x, box.high.x - a.x)
    (bottom, top) = (box.low.y - a.y, box.high.y - a.y)
    straddles(run, rise, left, right, bottom, top, part, whole)
  }
}

// A line through a point of a rectangle doesn't have all four corners on one side.
proof fn straddles(
  run: Int,
  rise: Int,
  left: Int,
  right: Int,
  bottom: Int,
  top: Int,
  part: Int,
  whole: Int,
) {
  require whole > 0
  require left * whole <= run * part <= right * whole, bottom * whole <= rise * part <= top * whole

  claim min(run * bottom, run * top) <= max(rise * left, rise * right)
  claim max(run * bottom, run * top) >= min(rise * left, rise * right)
}
