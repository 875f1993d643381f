// Why `is_within` is exact: a point is near an obstacle just if one of the larger shapes covers it.
part of obstacles

proof fn nears_circle(circle: Circle, larger: Circle, reach: Distance, a: Point, b: Point) {
  require larger.center == circle.center, larger.radius == circle.radius + reach

  claim nears(:circle(circle), reach, a, b) == larger.touches(a, b)

  touches_is_exact(:circle(larger), a, b)
  prove every way: Fraction {
    is_near(:circle(circle), reach, a, b, way.part, way.whole)
      == covers(:circle(larger), a, b, way.part, way.whole)
  }
}

spec fn has_room_to_grow(box: Rectangle, reach: Int) -> Bool {
  min(box.low.x, box.low.y) - reach >= -max_coordinate
    and max(box.high.x, box.high.y) + reach <= max_coordinate
}

spec fn dot(x: geometry.Coordinate, y: geometry.Coordinate, radius: Distance) -> Obstacle {
  :circle(Circle { center: Point { x, y }, radius })
}

proof fn nears_rectangle(box: Rectangle, reach: Distance, a: Point, b: Point) {
  require has_room_to_grow(box, reach)

  spec bounds = Obstacle.rectangle(box.grown(reach, reach))
  spec wide = Obstacle.rectangle(box.grown(reach, 0))
  spec tall = Obstacle.rectangle(box.grown(0, reach))
  spec first = dot(box.low.x, box.low.y, reach)
  spec second = dot(box.low.x, box.high.y, reach)
  spec third = dot(box.high.x, box.low.y, reach)
  spec fourth = dot(box.high.x, box.high.y, reach)
  claim if nears(:rectangle(box), reach, a, b) { bounds.touches(a, b) }
  claim nears(:rectangle(box), reach, a, b)
    == (wide.touches(a, b)
      or tall.touches(a, b)
      or first.touches(a, b)
      or second.touches(a, b)
      or third.touches(a, b)
      or fourth.touches(a, b))

  touches_is_exact(bounds, a, b)
  touches_is_exact(wide, a, b)
  touches_is_exact(tall, a, b)
  touches_is_exact(first, a, b)
  touches_is_exact(second, a, b)
  touches_is_exact(third, a, b)
  touches_is_exact(fourth, a, b)
  prove every way: Fraction {
    if way.whole > 0 { is_in_pieces(box, reach, a, b, way.part, way.whole) }
  } by {
    near_rectangle(box, reach, a, b, way.part, way.whole)
  }
}

spec fn is_in_pieces(
  box: Rectangle,
  reach: Distance,
  a: Point,
  b: Point,
  part: Int,
  whole: Int,
) -> Bool {
  if not has_room_to_grow(box, reach) { return false }
  near = is_near(:rectangle(box), reach, a, b, part, whole)
  (not near or covers(:rectangle(box.grown(reach, reach)), a, b, part, whole))
    and near
      == (covers(:rectangle(box.grown(reach, 0)), a, b, part, whole)
        or covers(:rectangle(box.grown(0, reach)), a, b, part, whole)
        or covers(dot(box.low.x, box.low.y, reach), a, b, part, whole)
        or covers(dot(box.low.x, box.high.y, reach), a, b, part, whole)
        or covers(dot(box.high.x, box.low.y, reach), a, b, part, whole)
        or covers(dot(box.high.x, box.high.y, reach), a, b, part, whole))
}

proof fn near_rectangle(
  box: Rectangle,
  reach: Distance,
  a: Point,
  b: Point,
  part: Int,
  whole: Int,
) {
  require has_room_to_grow(box, reach), whole > 0

  claim is_in_pieces(box, reach, a, b, part, whole)

  (x, y) = (a.x * whole + (b.x - a.x) * part, a.y * whole + (b.y - a.y) * part)
  round_corners(
    x,
    y,
    box.low.x * whole,
    box.high.x * whole,
    box.low.y * whole,
    box.high.y * whole,
    reach * whole,
  )
}

proof fn round_corners(x: Int, y: Int, left: Int, right: Int, bottom: Int, top: Int, reach: Int) {
  require left <= right, bottom <= top, reach >= 0

  spec near = squared(beyond(x, left, right), beyond(y, bottom, top)) <= reach * reach
  claim if near {
    left - reach <= x <= right + reach and bottom - reach <= y <= top + reach
  }

  claim near
    == ((left - reach <= x <= right + reach and bottom <= y <= top)
      or (left <= x <= right and bottom - reach <= y <= top + reach)
      or squared(x - left, y - bottom) <= reach * reach
      or squared(x - left, y - top) <= reach * reach
      or squared(x - right, y - bottom) <= reach * reach
      or squared(x - right, y - top) <= reach * reach)
}

// With no clearance, keeping clear is just not touching.
pub proof fn clear_by_nothing(points: [Point], obstacles: [Obstacle]) {
  claim keeps_clear(points, obstacles, 0) == avoids(points, obstacles)
}

// A track that keeps a clearance keeps every smaller one.
pub proof fn clear_by_less(points: [Point], obstacles: [Obstacle], clearance: Int) {
  claim every less in 0..=clearance {
    if keeps_clear(points, obstacles, clearance) { keeps_clear(points, obstacles, less) }
  }

  prove every less in 0..=clearance {
    every obstacle in obstacles {
      every i in 1..points.size {
        if nears(obstacle, less, points[i - 1], points[i]) {
          nears(obstacle, clearance, points[i - 1], points[i])
        }
      }
    }
  } by {
    nears_by_more(obstacle, less, clearance, points[i - 1], points[i])
  }
}

proof fn nears_by_more(obstacle: Obstacle, less: Int, more: Int, a: Point, b: Point) {
  require 0 <= less <= more

  claim if nears(obstacle, less, a, b) { nears(obstacle, more, a, b) }
}
