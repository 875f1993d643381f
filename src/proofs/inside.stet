// Half of `touches_is_exact`: when the test finds a contact, these name a point that's covered.
part of obstacles

proof fn meets_at(obstacle: Obstacle, a: Point, b: Point, part: Int, whole: Int) {
  require 0 <= part <= whole, whole > 0, covers(obstacle, a, b, part, whole)

  claim meets(obstacle, a, b)
}

// The point is the one that's nearest to the center.
proof fn inside_circle(circle: Circle, a: Point, b: Point) {
  require circle.touches(a, b)

  claim meets(:circle(circle), a, b)

  (x, y, run, rise) = (a.x - circle.center.x, a.y - circle.center.y, b.x - a.x, b.y - a.y)
  along = -(x * run + y * rise)
  if along <= 0 {
    meets_at(:circle(circle), a, b, 0, 1)
  } else if along >= squared(run, rise) {
    meets_at(:circle(circle), a, b, 1, 1)
  } else {
    foot_is_inside(x, y, run, rise, circle.radius)
    from_center(circle, a, b, along, squared(run, rise))

    // The foot of the perpendicular is this far along.
    meets_at(:circle(circle), a, b, along, squared(run, rise))
  }
}

proof fn from_center(circle: Circle, a: Point, b: Point, part: Int, whole: Int) {
  spec x = a.x - circle.center.x
  spec y = a.y - circle.center.y
  claim covers(:circle(circle), a, b, part, whole)
    != is_beyond(x, y, b.x - a.x, b.y - a.y, circle.radius, part, whole)
}

proof fn foot_is_inside(x: Int, y: Int, run: Int, rise: Int, radius: Int) {
  require (x * rise - y * run) * (x * rise - y * run) <= radius * radius * squared(run, rise)

  claim not is_beyond(x, y, run, rise, radius, -(x * run + y * rise), squared(run, rise))

  (aside, along, length) = (x * rise - y * run, -(x * run + y * rise), squared(run, rise))
  prove squared(x * length + run * along, y * length + rise * along) == aside * aside * length
}

// The point is the one where the line enters.
proof fn inside_rectangle(box: Rectangle, a: Point, b: Point) {
  require box.touches(a, b)

  claim meets(:rectangle(box), a, b)

  // Seen from a, and mirrored so that the line heads up and to the right.
  left = if b.x >= a.x { box.low.x - a.x } else { a.x - box.high.x }
  bottom = if b.y >= a.y { box.low.y - a.y } else { a.y - box.high.y }
  (right, top) = (left + box.high.x - box.low.x, bottom + box.high.y - box.low.y)
  (run, rise) = ((b.x - a.x).abs(), (b.y - a.y).abs())
  entrance_is_inside(run, rise, left, right, bottom, top)

  // Mirroring doesn't change how far along the entrance is.
  way = entrance(run, rise, left, bottom)
  meets_at(:rectangle(box), a, b, way.part, way.whole)
}

// How far a line from (0, 0) goes until it has reached both the left edge and the bottom one.
spec fn entrance(run: Int, rise: Int, left: Int, bottom: Int) -> Fraction {
  if left <= 0 and bottom <= 0 { return Fraction { part: 0, whole: 1 } }
  if left > 0 and left * rise >= bottom * run { return Fraction { part: left, whole: run } }
  Fraction { part: bottom, whole: rise }
}

proof fn entrance_is_inside(run: Int, rise: Int, left: Int, right: Int, bottom: Int, top: Int) {
  require max(left, 0) <= min(right, run), max(bottom, 0) <= min(top, rise)
  require run * bottom <= rise * right, rise * left <= run * top

  spec way = entrance(run, rise, left, bottom)
  claim 0 <= way.part <= way.whole and way.whole > 0
  claim left * way.whole <= run * way.part <= right * way.whole
  claim bottom * way.whole <= rise * way.part <= top * way.whole
}
