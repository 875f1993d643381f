// A track is a wire that's made of short straight pieces. A curve is many of them.
import ./geometry { Point, Vector }

// How the pieces of a track meet: at corners, or as parts of one curve.
pub type Lines = smooth | straight

// The most that half of a piece may bend, in radians (10 degrees). A turn that needs more is a
// corner, even on a smooth track.
const max_half_bend = 0.175

pub type Track {
  pub readonly points: List<Point>,
  turns: List<Turn>,  // one for each point
}
  claim @points.size >= 2 and @turns.size == @points.size

  // Every piece has a direction.
  claim every i in 1..@points.size { @points[i - 1] != @points[i] }

// The change of direction at a point. One of the two is always zero.
data Turn {
  corner: F64 = 0.0,     // in radians
  curvature: F64 = 0.0,  // in radians for each micrometer
}

// How fast a piece turns left, in radians for each micrometer. The halves are kept apart, since in
// an average, the left and right turns of a wrinkle would cancel and cost no friction.
pub data Curvature { first_half: F64, second_half: F64 }

// Joins the points with straight pieces. Returns none if they're all the same.
pub fn Track.joining(path: [Point], lines: Lines) -> Track? {
  claim if result is some(track) {
    track.start() == path.first() and track.finish() == path.last()
  }

  claim if is_below_start(path) and result is some(track) { is_below_start(track.points) }

  var points = copy path
  points.dedup()
  if points.size < 2 { return none }
  turns = List.filled_by(points.size, i => turn_at(points, i, lines))
  Track { points, turns }
}

// A point of a drawn line, and how the pieces on either side of it meet.
pub data Joint { at: Vector, meeting: Meeting = :plain(:smooth) }

pub type Meeting =
  | plain(Lines)         // as they would on a track with such lines
  | swing(List<Vector>)  // at a corner that turns through these directions on its way

// Like `joining`, for a track that has both curves and corners. Its points are the joints' places
// once they're rounded, and its turns are measured between those places as they're given. Returns
// none if they're all the same, or one is off the board.
pub fn Track.jointed(path: [Joint]) -> Track? {
  var points = List<Point>(), joints = List<Joint>()
  for joint in path {
    point = try joint.at.nearest_point()
    if points.last() == point {
      joints[joints.size - 1].meeting.absorb(joint.meeting)
    } else {
      points.push(point)
      joints.push(joint)
    }
  }

  if points.size < 2 { return none }
  var turns = List.filled(points.size, Turn {})
  for i in 1..joints.size - 1 {
    (before, after) = (joints[i].at - joints[i - 1].at, joints[i + 1].at - joints[i].at)
    turns[i] = joints[i].meeting.turn(before, after)
  }

  Track { points, turns }
}

// Joints that round to one point become one, which still has to turn through all of their swings.
fn Meeting.absorb(edit self, next: Meeting) {
  :swing(more) = next else return
  if edit self is :swing(ways) { ways.extend(more) } else { self = next }
}

fn Meeting.turn(self, before: Vector, after: Vector) -> Turn {
  match self {
    :plain(lines) => turn_between(before, after, lines)
    :swing(through) => {
      ways = [before] + through + [after]
      Turn { corner: List.filled_by(ways.size - 1, i => ways[i].angle_to(ways[i + 1]).abs()).sum() }
    }
  }
}

fn turn_at(points: [Point], i: Int, lines: Lines) -> Turn {
  if i == 0 or i == points.size - 1 { return Turn {} }
  turn_between(points[i - 1].offset_to(points[i]), points[i].offset_to(points[i + 1]), lines)
}

fn turn_between(before: Vector, after: Vector, lines: Lines) -> Turn {
  angle = before.angle_to(after)
  (half_before, half_after) = (before.length() / 2.0, after.length() / 2.0)
  curvature = angle / (half_before + half_after)
  is_bend = lines is :smooth and curvature.abs() * max(half_before, half_after) <= max_half_bend
  if is_bend { Turn { curvature } } else { Turn { corner: angle.abs() } }
}

// Whether every point after the first is lower than it.
pub spec fn is_below_start(points: [Point]) -> Bool {
  every i in 1..points.size { points[i].y < points[0].y }
}

pub fn Track.start(self) -> Point { @points[0] }

pub fn Track.finish(self) -> Point { @points[@points.size - 1] }

// Whether a place is on the wire, but for two roundings to micrometers: one where a bead stops, and
// one on its way back from there.
pub spec fn Track.holds(self, place: Point) -> Bool {
  any i in 1..@points.size { place.is_between(@points[i - 1], @points[i], 2) }
}

// The angle of the corner at a point, which is zero on a curve.
pub fn Track.corner(self, point: Int) -> F64 { @turns[point].corner }

// The curvature on the way between two neighboring points. The bend at a point is spread evenly
// from the middle of the piece before it to the middle of the piece after.
pub fn Track.curvature(self, from: Int, to: Int) -> Curvature {
  way = F64(to - from)
  Curvature { first_half: @turns[from].curvature * way, second_half: @turns[to].curvature * way }
}

// Rounding to micrometers wrinkles a curve, and a fast bead pays friction for each wrinkle. At this
// length, the wrinkles press on it with less than a twentieth of its weight. It's 12 mm at 5 m
// down.
pub fn shortest_piece(start: Point, point: Point) -> F64 {
  (30.0 * F64(max(start.y - point.y, 1))).sqrt()
}
