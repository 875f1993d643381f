// The exact test of whether two lines stay near each other.
import ./geometry { Point }
import ./obstacles { Circle, Obstacle, Radius }

// If this is true, every point of each line is within `reach` of the other. It walks along both at
// once, and checks each joint against the piece that it's passing. `beside` guides the walk: it
// gives that piece of `original`, by its last point, for each point of `moved`.
pub fn follows(moved: [Point], beside: [Int], original: [Point], reach: Radius) -> Bool {
  require moved.size >= 2, original.size >= 2

  if moved.first() != original.first() or moved.last() != original.last() { return false }
  var i = 1, j = 1
  while i < moved.size - 1 or j < original.size - 1 {
    if j < original.size - 1 and (j < beside[i] or i == moved.size - 1) {
      if not is_near(original[j], moved[i - 1], moved[i], reach) { return false }
      j += 1
    } else {
      if not is_near(moved[i], original[j - 1], original[j], reach) { return false }
      i += 1
    }
  }

  true
}

fn is_near(point: Point, from: Point, to: Point, reach: Radius) -> Bool {
  Obstacle.circle(Circle { center: point, radius: reach }).touches(from, to)
}
