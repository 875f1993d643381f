// Shapes for tests, in meters.
import ./beads
import ./courses { Course }
import ./geometry { Point, Vector }
import ./obstacles { Circle, Obstacle, Rectangle }
import ./tracks { Lines, Track }

pub fn point(x: F64, y: F64) -> Point {
  (Vector { x, y } * 1e6).nearest_point() else panic("a test's point is on the board")
}

pub fn track(path: [(F64, F64)], lines: Lines = :straight) -> Track {
  Track.drawn(path.map(((x, y)) => point(x, y)), lines) else panic("a test's track has a length")
}

pub fn disk(x: F64, y: F64, radius: F64) -> Obstacle {
  :circle(Circle { center: point(x, y), radius: point(radius, 0.0).x })
}

pub fn box(left: F64, bottom: F64, right: F64, top: F64) -> Obstacle {
  :rectangle(Rectangle { low: point(left, bottom), high: point(right, top) })
}

// A course from (0, 0), with no entries.
pub fn course_to(x: F64, y: F64, friction: beads.Friction, in_the_way: [Obstacle] = []) -> Course {
  Course {
    title: "Test",
    start: point(0.0, 0.0),
    finish: point(x, y),
    friction,
    obstacles: in_the_way,
    entries: [],
  }
}
