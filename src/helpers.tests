// Shapes and measurements for tests, in meters and seconds.
import ./beads
import ./courses { Course }
import ./descents
import ./geometry { Point, Vector }
import ./obstacles { Circle, Obstacle, Rectangle }
import ./splines
import ./tracks { Lines, Track }

pub type Percent = Int where 0 <= it <= 100

// A coordinate on a coarse grid, in meters.
pub type Small = Int where -4 <= it <= 4

// Most of these are low, since few beads get far when the friction is high.
pub fn friction_of(grip: Percent) -> beads.Friction { (F64(grip) / 100.0).powi(2) }

pub fn point(x: F64, y: F64) -> Point {
  (Vector { x, y } * 1e6).nearest_point() else panic("a test's point is on the board")
}

pub fn track(path: [(F64, F64)], lines: Lines = :straight) -> Track {
  splines.typed_track(path.map(((x, y)) => point(x, y)), lines)
    else panic("a test's track has a length")
}

pub fn disk(x: F64, y: F64, radius: F64) -> Obstacle {
  :circle(Circle { center: point(x, y), radius: point(radius, 0.0).x })
}

pub fn box(left: F64, bottom: F64, right: F64, top: F64) -> Obstacle {
  :rectangle(Rectangle { low: point(left, bottom), high: point(right, top) })
}

// A course from (0, 0), with no entries.
pub fn course_to(x: F64, y: F64, friction: beads.Friction, in_the_way: [Obstacle] = []) -> Course {
  Course {
    title: "Test",
    start: point(0.0, 0.0),
    finish: point(x, y),
    friction,
    obstacles: in_the_way,
    entries: [],
  }
}

// The least distance in meters from a track to an obstacle that it doesn't cross. This is worked
// out with floats, from README.md's words, so that it shares no mistake with the exact test.
pub fn gap(track: Track, in_the_way: [Obstacle]) -> F64 {
  var least = F64.infinity()
  for obstacle in in_the_way {
    for i in 1..track.points.size {
      least =
        min(least, piece_gap(track.points[i - 1].vector(), track.points[i].vector(), obstacle))
    }
  }

  least / 1e6
}

fn piece_gap(a: Vector, b: Vector, obstacle: Obstacle) -> F64 {
  match obstacle {
    :circle(circle) => circle.center.vector().distance_to_piece(a, b) - F64(circle.radius)
    :rectangle(block) => {
      (low, high) = (block.low.vector(), block.high.vector())
      var least = min((a - a.clamped(low, high)).length(), (b - b.clamped(low, high)).length())
      for corner in [low, high, Vector { x: low.x, y: high.y }, Vector { x: high.x, y: low.y }] {
        least = min(least, corner.distance_to_piece(a, b))
      }

      least
    }
  }
}

// The time that the program gives a track. Like `true_seconds`, it's infinite if the bead stalls.
pub fn seconds(line: Track, friction: beads.Friction) -> F64 {
  time = descents.descend(line, friction).finishing_time() else return F64.infinity()
  F64(time) / 1e6
}

// The model: Newton's law along the curve. The time is infinite if the bead stalls.
pub fn true_seconds(curve: [Vector], friction: F64) -> F64 {
  g = 9.81
  var squared_speed = 0.0, time = 0.0
  for i in 1..curve.size {
    step = curve[i] - curve[i - 1]
    turn = if i > 1 { (curve[i - 1] - curve[i - 2]).angle_to(step) } else { 0.0 }
    pressure = (g * step.x + squared_speed * turn).abs()
    braking = 2.0 * friction * pressure

    // Friction weakens as it slows the bead, which shows where the curve doubles back at a point.
    easing = 2.0 * friction * turn.abs()
    share = if easing.abs() > 1e-6 { (1.0 - (-easing).exp()) / easing } else { 1.0 }
    next = squared_speed - 2.0 * g * step.y - braking * share
    if next <= 0.0 { return F64.infinity() }
    time += 2.0 * step.length() / (squared_speed.sqrt() + next.sqrt())
    squared_speed = next
  }

  time
}
