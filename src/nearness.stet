// The exact test of whether two lines stay near each other.
part proofs/walking

import ./geometry { Distance, Point }
import ./obstacles { Circle, Fraction, Obstacle }

// Whether every point of the line, at its joints or between them, is within `reach` of the other.
pub spec fn stays_near(line: [Point], other: [Point], reach: Int) -> Bool {
  every i in 1..line.size { is_near_until(1, 1, line[i - 1], line[i], other, reach) }
}

// The same for the first `part / whole` of the piece from a to b.
spec fn is_near_until(
  part: Int,
  whole: Int,
  a: Point,
  b: Point,
  other: [Point],
  reach: Int,
) -> Bool {
  opaque
  every way: Fraction {
    if way.part >= 0 and way.whole > 0 and way.part * whole <= part * way.whole {
      reaches(way, a, b, other, reach)
    }
  }
}

// Whether the point that's `way` from a to b is within `reach` of some point of the other line.
spec fn reaches(way: Fraction, a: Point, b: Point, other: [Point], reach: Int) -> Bool {
  opaque
  any j in 1..other.size {
    any pair: Pair {
      pair.own * way.whole == way.part * pair.whole
        and pair.is_close(a, b, other[j - 1], other[j], reach)
    }
  }
}

// Two points: one is `own / whole` of the way from a to b, and one is `other / whole` from c to d.
spec data Pair { own: Int, other: Int, whole: Int }

// Both sides of the comparison are multiplied by `whole`, so nothing is rounded.
spec fn Pair.is_close(self, a: Point, b: Point, c: Point, d: Point, reach: Int) -> Bool {
  opaque
  0 <= @own <= @whole
    and 0 <= @other <= @whole
    and @whole > 0
    and reach >= 0
    and is_short(@gap(a.x, b.x, c.x, d.x), @gap(a.y, b.y, c.y, d.y), reach * @whole)
}

spec fn Pair.gap(self, a: Int, b: Int, c: Int, d: Int) -> Int {
  (a - c) * @whole + (b - a) * @own - (d - c) * @other
}

spec fn is_short(x: Int, y: Int, limit: Int) -> Bool { x * x + y * y <= limit * limit }

// Whether the lines share their ends, and stay within `reach` of each other. It walks along both at
// once, and checks each joint against the piece that it's passing. `beside` guides the walk: it
// gives that piece of `original`, by its last point, for each point of `moved`.
pub fn follows(moved: [Point], beside: [Int], original: [Point], reach: Distance) -> Bool {
  require moved.size >= 2, original.size >= 2
  claim if result {
    moved.first() == original.first() and moved.last() == original.last()
  }

  claim if result {
    stays_near(moved, original, reach) and stays_near(original, moved, reach)
  }

  if moved.first() != original.first() or moved.last() != original.last() { return false }

  // The proof treats the two lines alike, so each of its steps comes twice.
  proof set_off(moved, original, reach)
  proof set_off(original, moved, reach)
  var i = 1, j = 1
  while i < moved.size - 1 or j < original.size - 1 {
    invariant is_walked(moved, i, original, j, reach) and is_walked(original, j, moved, i, reach)

    if j < original.size - 1 and (j < beside[i] or i == moved.size - 1) {
      if not is_near(original[j], moved[i - 1], moved[i], reach) { return false }
      proof pass_joint(original, j, moved, i, reach)
      j += 1
    } else {
      if not is_near(moved[i], original[j - 1], original[j], reach) { return false }
      proof pass_joint(moved, i, original, j, reach)
      i += 1
    }
  }

  proof arrive(moved, original, reach)
  proof arrive(original, moved, reach)
  true
}

fn is_near(point: Point, from: Point, to: Point, reach: Distance) -> Bool {
  Obstacle.circle(Circle { center: point, radius: reach }).touches(from, to)
}
