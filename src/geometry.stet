// Points on the board, with y upward. They're whole micrometers, so that obstacles and energy can
// be judged exactly.

pub const micrometers_per_meter = 1_000_000

// A kilometer each way. Within it, the test for touching a circle fits in 128 bits.
pub const max_coordinate = 1_000_000_000

// The furthest out that a place can be typed or drawn.
pub const max_place = 500 * micrometers_per_meter

pub type Coordinate = Int where -max_coordinate <= it <= max_coordinate
pub data Point { x: Coordinate, y: Coordinate }
pub type Distance = Int where 0 <= it <= max_coordinate

// A position or a direction that isn't rounded yet, also in micrometers.
pub data Vector { x: F64, y: F64 }

pub Vector is vector

pub fn Point.vector(self) -> Vector { Vector { x: F64(@x), y: F64(@y) } }

pub fn Point.offset_to(self, other: Point) -> Vector { other.vector() - @vector() }

// The way to a different point, with a length of 1.
pub fn Point.direction_to(self, other: Point) -> Vector {
  offset = @offset_to(other)
  offset / offset.length()
}

// Whether the point is between a and b, and moving it by at most `slack` micrometers along each
// axis would put it on the line through them.
pub spec fn Point.is_between(self, a: Point, b: Point, slack: Int) -> Bool {
  min(a.x, b.x) <= @x <= max(a.x, b.x)
    and min(a.y, b.y) <= @y <= max(a.y, b.y)
    and @aside(a, b).abs() <= slack * ((b.x - a.x).abs() + (b.y - a.y).abs())
}

// How far the point is to the left of the line from a to b, times that line's length.
pub spec fn Point.aside(self, a: Point, b: Point) -> Int {
  (b.x - a.x) * (@y - a.y) - (b.y - a.y) * (@x - a.x)
}

// Returns none if the point is off the board.
pub fn Vector.nearest_point(self) -> Point? {
  x = try @x.round().to_int(-max_coordinate, max_coordinate)
  y = try @y.round().to_int(-max_coordinate, max_coordinate)
  Point { x, y }
}

pub fn Vector.dot(self, other: Vector) -> F64 { @x * other.x + @y * other.y }

pub fn Vector.length(self) -> F64 { @dot(self).sqrt() }

// The nearest position in the box between two corners.
pub fn Vector.clamped(self, low: Vector, high: Vector) -> Vector {
  Vector { x: @x.clamp(low.x, high.x), y: @y.clamp(low.y, high.y) }
}

// The distance to the nearest point of the straight piece from a to b.
pub fn Vector.distance_to_piece(self, a: Vector, b: Vector) -> F64 {
  (offset, piece) = (self - a, b - a)
  share = if a == b { 0.0 } else { (offset.dot(piece) / piece.dot(piece)).clamp(0.0, 1.0) }
  (offset - piece * share).length()
}

// The angle from this direction to the other, in radians, counterclockwise.
pub fn Vector.angle_to(self, other: Vector) -> F64 {
  (@x * other.y - @y * other.x).atan2(@dot(other))
}

expect Vector { x: 1.4, y: -2.6 }.nearest_point() == Point { x: 1, y: -3 }
expect Vector { x: 2e9, y: 0.0 }.nearest_point() is none
expect Point { x: 1, y: 1 }.offset_to(Point { x: 4, y: 5 }).length() == 5.0
expect Vector { x: 1.0, y: 0.0 }.angle_to(Vector { x: 0.0, y: 2.0 }).is_near(1.5708, 1e-4)

test "a piece's nearest point is on it or at an end" {
  (a, b) = (Vector { x: 0.0, y: 0.0 }, Vector { x: 2.0, y: 0.0 })
  expect Vector { x: 1.0, y: 4.0 }.distance_to_piece(a, b) == 4.0
  expect Vector { x: 5.0, y: 4.0 }.distance_to_piece(a, b) == 5.0
  expect Vector { x: 3.0, y: 4.0 }.distance_to_piece(a, a) == 5.0
}
