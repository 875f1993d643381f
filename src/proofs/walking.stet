// Why checking the joints is enough: if two points of a straight piece are near another straight
// piece, then so is all that's between them.
part of nearness

// The line is near the other up to some point of its piece i, which is near the other's piece j.
spec fn is_walked(line: [Point], i: Int, other: [Point], j: Int, reach: Int) -> Bool {
  1 <= i < line.size
    and 1 <= j < other.size
    and is_under_way(line[i - 1], line[i], other[j - 1], other[j], other, reach)
    and every k in 1..i { is_near_until(1, 1, line[k - 1], line[k], other, reach) }
}

spec fn is_under_way(a: Point, b: Point, c: Point, d: Point, other: [Point], reach: Int) -> Bool {
  opaque
  any pair: Pair {
    pair.is_close(a, b, c, d, reach) and is_near_until(pair.own, pair.whole, a, b, other, reach)
  }
}

proof fn set_off(line: [Point], other: [Point], reach: Distance) {
  require line.size >= 2, other.size >= 2, line[0] == other[0]
  claim is_walked(line, 1, other, 1, reach)

  begin_piece(Pair { own: 0, other: 0, whole: 1 }, line[0], line[1], other, 1, reach)
}

proof fn pass_joint(line: [Point], i: Int, other: [Point], j: Int, reach: Distance) {
  require is_walked(line, i, other, j, reach), is_walked(other, j, line, i, reach)
  require i + 1 < line.size, is_near(line[i], other[j - 1], other[j], reach)
  claim is_walked(line, i + 1, other, j, reach) and is_walked(other, j, line, i + 1, reach)

  (around, c, d) =
    (Obstacle.circle(Circle { center: line[i], radius: reach }), other[j - 1], other[j])
  obstacles.touches_is_exact(around, c, d)

  prove every way: Fraction {
    if 0 <= way.part <= way.whole
        and way.whole > 0
        and obstacles.covers(around, c, d, way.part, way.whole) {
      is_near_until(1, 1, line[i - 1], line[i], other, reach)
        and is_under_way(line[i], line[i + 1], c, d, other, reach)
        and is_under_way(c, d, line[i], line[i + 1], line, reach)
    }
  } by {
    pairs_at_joint(way.part, way.whole, line[i - 1], line[i], line[i + 1], c, d, reach)
    end_piece(
      Pair { own: way.whole, other: way.part, whole: way.whole },
      line[i - 1],
      line[i],
      other,
      j,
      reach,
    )
    walk_to(Pair { own: way.part, other: way.whole, whole: way.whole }, c, d, line, i, reach)
  }
}

proof fn arrive(line: [Point], other: [Point], reach: Distance) {
  require is_walked(line, line.size - 1, other, other.size - 1, reach), line.last() == other.last()
  claim stays_near(line, other, reach)

  last = line.size - 1
  end_piece(
    Pair { own: 1, other: 1, whole: 1 },
    line[last - 1],
    line[last],
    other,
    other.size - 1,
    reach,
  )
}

pub proof fn stays_near_itself(line: [Point], reach: Distance) {
  claim stays_near(line, line, reach)

  prove every i in 1..line.size { is_near_until(1, 1, line[i - 1], line[i], line, reach) } by {
    begin_piece(Pair { own: 0, other: 0, whole: 1 }, line[i - 1], line[i], line, i, reach)
    end_piece(Pair { own: 1, other: 1, whole: 1 }, line[i - 1], line[i], line, i, reach)
  }
}

// A joint ends one piece and begins the next, and either line can be the pair's own.
proof fn pairs_at_joint(
  part: Int,
  whole: Int,
  before: Point,
  joint: Point,
  after: Point,
  c: Point,
  d: Point,
  reach: Distance,
) {
  require 0 <= part <= whole, whole > 0
  require obstacles.covers(:circle(Circle { center: joint, radius: reach }), c, d, part, whole)
  claim Pair { own: whole, other: part, whole }.is_close(before, joint, c, d, reach)
  claim Pair { own: 0, other: part, whole }.is_close(joint, after, c, d, reach)
  claim Pair { own: part, other: whole, whole }.is_close(c, d, before, joint, reach)
  claim Pair { own: part, other: 0, whole }.is_close(c, d, joint, after, reach)
}

proof fn begin_piece(pair: Pair, a: Point, b: Point, other: [Point], j: Int, reach: Int) {
  require 1 <= j < other.size, pair.own == 0, pair.is_close(a, b, other[j - 1], other[j], reach)
  claim is_under_way(a, b, other[j - 1], other[j], other, reach)
}

proof fn end_piece(pair: Pair, a: Point, b: Point, other: [Point], j: Int, reach: Int) {
  require 1 <= j < other.size, is_under_way(a, b, other[j - 1], other[j], other, reach)
  require pair.own == pair.whole, pair.is_close(a, b, other[j - 1], other[j], reach)
  claim is_near_until(1, 1, a, b, other, reach)

  walk_to(pair, a, b, other, j, reach)
}

proof fn walk_to(to: Pair, a: Point, b: Point, other: [Point], j: Int, reach: Int) {
  require 1 <= j < other.size, is_under_way(a, b, other[j - 1], other[j], other, reach)
  require to.is_close(a, b, other[j - 1], other[j], reach)
  claim is_near_until(to.own, to.whole, a, b, other, reach)

  prove every from: Pair {
    if from.is_close(a, b, other[j - 1], other[j], reach)
        and is_near_until(from.own, from.whole, a, b, other, reach) {
      is_near_until(to.own, to.whole, a, b, other, reach)
    }
  } by {
    prove every way: Fraction {
      if from.own * way.whole < way.part * from.whole
          and way.part * to.whole <= to.own * way.whole {
        reaches(way, a, b, other, reach)
      }
    } by {
      reaches_between(from, to, way, a, b, other, j, reach)
    }
  }
}

proof fn reaches_by(
  pair: Pair,
  way: Fraction,
  a: Point,
  b: Point,
  other: [Point],
  j: Int,
  reach: Int,
) {
  require 1 <= j < other.size, pair.is_close(a, b, other[j - 1], other[j], reach)
  require pair.own * way.whole == way.part * pair.whole
  claim reaches(way, a, b, other, reach)
}

// The pair for a point in between is a blend of the two, each weighted by the way to the other.
proof fn reaches_between(
  from: Pair,
  to: Pair,
  way: Fraction,
  a: Point,
  b: Point,
  other: [Point],
  j: Int,
  reach: Int,
) {
  require 1 <= j < other.size
  require from.is_close(a, b, other[j - 1], other[j], reach),
    to.is_close(a, b, other[j - 1], other[j], reach)
  require from.own * way.whole < way.part * from.whole, way.part * to.whole <= to.own * way.whole
  claim reaches(way, a, b, other, reach)

  ahead = to.own * way.whole - way.part * to.whole
  behind = way.part * from.whole - from.own * way.whole
  blend_is_close(from, ahead, to, behind, a, b, other[j - 1], other[j], reach)
  reaches_by(blend(from, ahead, to, behind), way, a, b, other, j, reach)
}

spec fn blend(p: Pair, m: Int, q: Pair, n: Int) -> Pair {
  Pair {
    own: p.own * m + q.own * n,
    other: p.other * m + q.other * n,
    whole: p.whole * m + q.whole * n,
  }
}

proof fn blend_is_close(
  p: Pair,
  m: Int,
  q: Pair,
  n: Int,
  a: Point,
  b: Point,
  c: Point,
  d: Point,
  reach: Int,
) {
  require m >= 0, n > 0, p.is_close(a, b, c, d, reach), q.is_close(a, b, c, d, reach)
  claim blend(p, m, q, n).is_close(a, b, c, d, reach)

  (px, py) = (p.gap(a.x, b.x, c.x, d.x), p.gap(a.y, b.y, c.y, d.y))
  (qx, qy) = (q.gap(a.x, b.x, c.x, d.x), q.gap(a.y, b.y, c.y, d.y))
  scaled_is_short(px, py, reach * p.whole, m)
  scaled_is_short(qx, qy, reach * q.whole, n)
  sum_is_short(px * m, py * m, reach * p.whole * m, qx * n, qy * n, reach * q.whole * n)
  both = blend(p, m, q, n)
  prove both.gap(a.x, b.x, c.x, d.x) == px * m + qx * n
  prove both.gap(a.y, b.y, c.y, d.y) == py * m + qy * n
}

proof fn scaled_is_short(x: Int, y: Int, limit: Int, factor: Int) {
  require is_short(x, y, limit)
  claim is_short(x * factor, y * factor, limit * factor)
}

// The triangle inequality.
proof fn sum_is_short(x: Int, y: Int, r: Int, u: Int, v: Int, s: Int) {
  require r >= 0, s >= 0, is_short(x, y, r), is_short(u, v, s)
  claim is_short(x + u, y + v, r + s)

  (along, aside) = (x * u + y * v, x * v - y * u)
  product_grows(x * x + y * y, r * r, u * u + v * v, s * s)
  root_is_less(along, aside, r * s)
}

proof fn product_grows(a: Int, more_a: Int, b: Int, more_b: Int) {
  require 0 <= a <= more_a, 0 <= b <= more_b
  claim a * b <= more_a * more_b
}

proof fn root_is_less(x: Int, y: Int, limit: Int) {
  require limit >= 0, is_short(x, y, limit)
  claim x <= limit
}
