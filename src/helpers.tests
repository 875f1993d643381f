// Shapes for tests, in meters.
import ./geometry { Point, Vector }
import ./tracks { Lines, Track }

pub fn point(x: F64, y: F64) -> Point {
  (Vector { x, y } * 1e6).nearest_point() else panic("a test's point is on the board")
}

pub fn track(path: [(F64, F64)], lines: Lines = :straight) -> Track {
  Track.drawn(path.map(((x, y)) => point(x, y)), lines) else panic("a test's track has a length")
}
