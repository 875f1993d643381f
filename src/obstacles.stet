// Obstacles, and the exact tests of whether a track touches one or comes near it. An obstacle
// includes its edge.
part proofs/inside, proofs/outside, proofs/within

import ./geometry { Distance, Point, max_coordinate }

pub data Circle { center: Point, radius: Distance }
pub data Rectangle { low: Point, high: Point } where low.x <= high.x and low.y <= high.y
pub type Obstacle = circle(Circle) | rectangle(Rectangle)

// Whether the obstacle covers the point that's `part / whole` of the way from a to b. Both sides of
// each comparison are multiplied by `whole`, so nothing is rounded.
pub spec fn covers(obstacle: Obstacle, a: Point, b: Point, part: Int, whole: Int) -> Bool {
  x = a.x * whole + (b.x - a.x) * part
  y = a.y * whole + (b.y - a.y) * part
  match obstacle {
    :circle(circle) => {
      across = x - circle.center.x * whole
      up = y - circle.center.y * whole
      across * across + up * up <= circle.radius * circle.radius * whole * whole
    }
    :rectangle(box) =>
      box.low.x * whole <= x <= box.high.x * whole and box.low.y * whole <= y <= box.high.y * whole
  }
}

// A share of the way along a line. Its numbers have no limit, so it can be any fraction.
pub spec data Fraction { part: Int, whole: Int }

// What it means to touch: the obstacle covers some point of the straight line from a to b.
pub spec fn meets(obstacle: Obstacle, a: Point, b: Point) -> Bool {
  opaque
  any way: Fraction {
    0 <= way.part <= way.whole and way.whole > 0 and covers(obstacle, a, b, way.part, way.whole)
  }
}

pub fn Obstacle.touches(self, a: Point, b: Point) -> Bool {
  match self {
    :circle(circle) => circle.touches(a, b)
    :rectangle(rectangle) => rectangle.touches(a, b)
  }
}

// The test misses no contact, and makes none up.
pub proof fn touches_is_exact(obstacle: Obstacle, a: Point, b: Point) {
  claim obstacle.touches(a, b) == meets(obstacle, a, b)

  if obstacle.touches(a, b) {
    match obstacle {
      :circle(circle) => inside_circle(circle, a, b)
      :rectangle(box) => inside_rectangle(box, a, b)
    }
  } else {
    prove every way: Fraction {
      if 0 <= way.part <= way.whole and way.whole > 0 {
        not covers(obstacle, a, b, way.part, way.whole)
      }
    } by {
      untouched_means_outside(obstacle, a, b, way.part, way.whole)
    }
  }
}

fn Circle.touches(self, a: Point, b: Point) -> Bool {
  // Most lines are far away, and this settles those without multiplying.
  if min(a.x, b.x) > @center.x + @radius or max(a.x, b.x) < @center.x - @radius { return false }

  (x, y) = (i128(a.x - @center.x), i128(a.y - @center.y))
  (run, rise) = (i128(b.x - a.x), i128(b.y - a.y))
  radius_squared = i128(@radius) * @radius
  length_squared = run * run + rise * rise

  // The nearest point to the center is a, b, or the foot of the perpendicular between them.
  along = -(x * run + y * rise)
  if along <= 0 { return x * x + y * y <= radius_squared }
  if along >= length_squared {
    return (x + run) * (x + run) + (y + rise) * (y + rise) <= radius_squared
  }

  aside = x * rise - y * run
  aside * aside <= radius_squared * length_squared
}

fn Rectangle.touches(self, a: Point, b: Point) -> Bool {
  if max(a.x, b.x) < @low.x or min(a.x, b.x) > @high.x { return false }
  if max(a.y, b.y) < @low.y or min(a.y, b.y) > @high.y { return false }

  // Now the line only misses if all four corners are on one side of it.
  first = side(a, b, @low.x, @low.y)
  second = side(a, b, @low.x, @high.y)
  third = side(a, b, @high.x, @low.y)
  fourth = side(a, b, @high.x, @high.y)
  is_left = first > 0 and second > 0 and third > 0 and fourth > 0
  is_right = first < 0 and second < 0 and third < 0 and fourth < 0
  not is_left and not is_right
}

// Positive if (x, y) is to the left of the line from a to b, and negative if it's to the right.
fn side(a: Point, b: Point, x: geometry.Coordinate, y: geometry.Coordinate) -> Int {
  (b.x - a.x) * (y - a.y) - (b.y - a.y) * (x - a.x)
}

// Whether no obstacle covers any point of the track.
pub spec fn avoids(points: [Point], obstacles: [Obstacle]) -> Bool {
  every obstacle in obstacles {
    every i in 1..points.size { not meets(obstacle, points[i - 1], points[i]) }
  }
}

// Returns the position in the list of the first obstacle that the track touches.
pub inline fn first_touched(points: [Point], obstacles: [Obstacle]) -> Size? {
  claim (result is none) == avoids(points, obstacles)

  // The track really has a point in the obstacle that's named, and in no earlier one.
  claim if result is some(first) {
    first < obstacles.size
      and avoids(points, obstacles[..first])
      and any i in 1..points.size { meets(obstacles[first], points[i - 1], points[i]) }
  }

  for index, obstacle in obstacles {
    for i in 1..points.size {
      proof touches_is_exact(obstacle, points[i - 1], points[i])
      if obstacle.touches(points[i - 1], points[i]) { return index }
    }
  }

  none
}

// Whether the point that's `part / whole` of the way from a to b is no further than `reach` from
// the obstacle's nearest point. It's multiplied out as `covers` is.
pub spec fn is_near(
  obstacle: Obstacle,
  reach: Int,
  a: Point,
  b: Point,
  part: Int,
  whole: Int,
) -> Bool {
  x = a.x * whole + (b.x - a.x) * part
  y = a.y * whole + (b.y - a.y) * part
  match obstacle {
    :circle(circle) => {
      furthest = (circle.radius + reach) * whole
      squared(x - circle.center.x * whole, y - circle.center.y * whole) <= furthest * furthest
    }
    :rectangle(box) => {
      across = beyond(x, box.low.x * whole, box.high.x * whole)
      up = beyond(y, box.low.y * whole, box.high.y * whole)
      squared(across, up) <= (reach * whole) * (reach * whole)
    }
  }
}

// How far a number is outside a range.
spec fn beyond(at: Int, low: Int, high: Int) -> Int { max(max(low - at, at - high), 0) }

// The same for some point of the straight line from a to b.
pub spec fn nears(obstacle: Obstacle, reach: Int, a: Point, b: Point) -> Bool {
  opaque
  any way: Fraction {
    0 <= way.part <= way.whole
      and way.whole > 0
      and is_near(obstacle, reach, a, b, way.part, way.whole)
  }
}

pub fn Obstacle.is_within(self, reach: Distance, a: Point, b: Point) -> Bool {
  claim result == nears(self, reach, a, b)

  match self {
    :circle(circle) => {
      larger = Circle { ..circle, radius: circle.radius + reach }
      proof nears_circle(circle, larger, reach, a, b)
      larger.touches(a, b)
    }
    :rectangle(rectangle) => rectangle.is_within(reach, a, b)
  }
}

// What's within reach is a larger rectangle with round corners, which is a cross and four circles.
fn Rectangle.is_within(self, reach: Distance, a: Point, b: Point) -> Bool {
  claim result == nears(:rectangle(self), reach, a, b)

  bounds = @grown(reach, reach)
  proof nears_rectangle(self, reach, a, b)

  // Most lines are far away, and this settles those with one test.
  if not bounds.touches(a, b) { return false }

  @grown(reach, 0).touches(a, b)
    or @grown(0, reach).touches(a, b)
    or Circle { center: @low, radius: reach }.touches(a, b)
    or Circle { center: @high, radius: reach }.touches(a, b)
    or Circle { center: Point { x: @low.x, y: @high.y }, radius: reach }.touches(a, b)
    or Circle { center: Point { x: @high.x, y: @low.y }, radius: reach }.touches(a, b)
}

fn Rectangle.grown(self, across: Distance, up: Distance) -> Rectangle {
  Rectangle {
    low: Point { x: @low.x - across, y: @low.y - up },
    high: Point { x: @high.x + across, y: @high.y + up },
  }
}

// Whether every point of the track is more than the clearance away from every obstacle.
pub spec fn keeps_clear(points: [Point], obstacles: [Obstacle], clearance: Int) -> Bool {
  every obstacle in obstacles {
    every i in 1..points.size { not nears(obstacle, clearance, points[i - 1], points[i]) }
  }
}

// The search for a route calls this for one piece at a time. That's about a fifth slower unless
// this and `first_touched` are inline.
pub inline fn is_clear(points: [Point], obstacles: [Obstacle], clearance: Distance) -> Bool {
  claim result == keeps_clear(points, obstacles, clearance)
  claim if result { avoids(points, obstacles) }
  claim if clearance == 0 { result == avoids(points, obstacles) }

  proof clear_by_nothing(points, obstacles)
  proof clear_by_less(points, obstacles, clearance)

  // This gives the same answer, and is up to twice as quick.
  if clearance == 0 { return first_touched(points, obstacles) is none }
  for obstacle in obstacles {
    for i in 1..points.size {
      if obstacle.is_within(clearance, points[i - 1], points[i]) { return false }
    }
  }

  true
}

// The largest clearance that a track keeps, up to `most`. It's 0 if the track touches an obstacle.
pub fn room_kept(points: [Point], obstacles: [Obstacle], most: Distance) -> Distance {
  claim result <= most
  claim if avoids(points, obstacles) { keeps_clear(points, obstacles, result) }
  claim every more in result + 1..=most { not keeps_clear(points, obstacles, more) }

  if is_clear(points, obstacles, most) { return most }

  var kept = 0, too_much = most
  while kept + 1 < too_much {
    invariant 0 <= kept <= too_much <= most and not keeps_clear(points, obstacles, too_much)

    middle = (kept + too_much) / 2
    if is_clear(points, obstacles, middle) { kept = middle } else { too_much = middle }
  }

  prove every more in too_much..=most { not keeps_clear(points, obstacles, more) } by {
    clear_by_less(points, obstacles, more)
  }

  kept
}
