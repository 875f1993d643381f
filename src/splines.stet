// Makes a track of the places that are typed in a course. A smooth one is a spline through them,
// which makes no hill that the places don't.
import ./curves { Bezier }
import ./geometry { Point, Vector }
import ./tracks { Lines, Track, is_below_start, shortest_piece }

// The track through the typed places. Returns none if they're all the same, or if the curve
// through them leaves the board.
pub fn typed_track(path: [Point], lines: Lines) -> Track? {
  claim if result is some(track) {
    track.start() == path.first() and track.finish() == path.last()
  }

  // A straight track has just those places, in order.
  claim if lines is :straight and result is some(track) { track.points == path.deduped() }

  // A smooth one has no hills between the points that it keeps.
  claim if lines is :smooth and result is some(track) {
    any curve: List<Point> {
      track.points == curve.deduped() and passes_without_hills(curve, thinned(path.deduped()))
    }
  }

  // No track climbs back to its start unless the typed places do.
  claim if is_below_start(path) and result is some(track) { is_below_start(track.points) }

  outline = try Track.joining(path, :straight)
  if lines is :straight { return outline }
  knots = thinned(outline.points)
  Track.joining(if knots.size == 2 { knots } else { try spline(knots) }, :smooth)
}

// Whether the curve runs through the knots in order, and between two neighbors is never higher than
// the higher of them.
spec fn passes_without_hills(curve: [Point], knots: [Point]) -> Bool {
  if knots.size <= 1 { return curve == knots }
  (from, to) = (knots[knots.size - 2], knots[knots.size - 1])
  curve.last() == to and any split in 1..curve.size {
    passes_without_hills(curve[..split], knots[..knots.size - 1])
      and every i in split..curve.size { curve[i].y <= max(from.y, to.y) }
  }
}

// Leaves out the points that are too close to their neighbors, but never the start or the finish.
fn thinned(points: [Point]) -> List<Point> {
  claim result.size >= 2 and result.first() == points.first() and result.last() == points.last()
  claim if points.size >= 2 and is_below_start(points) { is_below_start(result) }

  (start, finish) = (points[0], points[points.size - 1])
  var kept: List<Point> = [start]
  for point in points[1..points.size - 1] {
    if has_room(kept, point) { kept.push(point) }
  }

  while kept.size > 1 and not has_room(kept, finish) { _ = kept.pop() }
  kept + [finish]
}

fn has_room(kept: [Point], next: Point) -> Bool {
  kept[kept.size - 1].offset_to(next).length() >= shortest_piece(kept[0], next)
}

// Points along a curve through the knots, which is one cubic Bezier curve between each two.
fn spline(knots: [Point]) -> List<Point>? {
  claim if result is some(curve) {
    curve.first() == knots.first() and curve.last() == knots.last()
  }

  claim if result is some(curve) { passes_without_hills(curve, knots) }
  claim if is_below_start(knots) and result is some(curve) { is_below_start(curve) }

  tangents = steered_tangents(knots)
  var points: List<Point> = [knots[0]]
  for span in 0..knots.size - 1 {
    top = ceiling(knots, span)
    for cut in span_cuts(knots, tangents, span) {
      point = try cut.nearest_point()

      // A curve that sets off almost level can still round to the height of the start.
      if point.y <= top { points.push(point) }
    }

    points.push(knots[span + 1])
  }

  points
}

// The highest that the track may be between a knot and the next. That's the higher of the two, but
// a track that goes down from the start has to stay below it, or its bead would stop.
fn ceiling(knots: [Point], span: Int) -> Int {
  (from, to) = (knots[span], knots[span + 1])
  if span == 0 and to.y < from.y { from.y - 1 } else { max(from.y, to.y) }
}

// How far the points that steer a span are from its ends, for a tangent of length 1.
fn reach(knots: [Point], span: Int) -> F64 { knots[span].offset_to(knots[span + 1]).length() / 3.0 }

fn span_cuts(knots: [Point], tangents: [Vector], span: Int) -> List<Vector> {
  (from, to) = (knots[span].vector(), knots[span + 1].vector())
  leaving = from + tangents[span] * reach(knots, span)
  arriving = to - tangents[span + 1] * reach(knots, span)
  Bezier { from, leaving, arriving, to }.cuts(knots[0].vector())
}

// The curve's direction at each knot. It's the natural one, unless that would set off too gently or
// make a hill. The spans on both sides of a knot share its tangent, so the curve stays smooth.
fn steered_tangents(knots: [Point]) -> List<Vector> {
  var tangents = List.filled_by(knots.size, i => natural_tangent(knots, i))
  line = knots[0].direction_to(knots[1])
  if line.y < 0.0 and tangents[0].y > line.y * tangents[0].length() { tangents[0] = line }

  var is_leveled = List.filled(knots.size - 1, false), span = 0
  while span < knots.size - 1 {
    if is_leveled[span] or not has_hill(knots, tangents, span) {
      span += 1
      continue
    }

    level(knots, edit tangents, span)
    is_leveled[span] = true

    // That can raise a hill on either side, so the span before gets another look.
    span = max(span - 1, 0)
  }

  tangents
}

fn has_hill(knots: [Point], tangents: [Vector], span: Int) -> Bool {
  top = F64(ceiling(knots, span))
  span_cuts(knots, tangents, span).any(cut => cut.y.round() > top)
}

// Turns a span's tangents toward the level, until neither of the points that steer it is above its
// higher end. Then nor is the curve, even if they're turned further for another span. Shortening
// them would do as much, but would pinch the curve into a corner.
fn level(knots: [Point], edit tangents: List<Vector>, span: Int) {
  top = max(knots[span].y, knots[span + 1].y)
  for (i, sense) in [(span, 1.0), (span + 1, -1.0)] {
    room = F64(top - knots[i].y) / reach(knots, span)
    excess = tangents[i].y * sense - room
    if excess > 0.0 {
      // The further it's turned, the more one side has to bend, and a longer tangent gives it room.
      length = min(tangents[i].length() + excess, 1.0)
      run = (length * length - room * room).sqrt()
      tangents[i] = Vector { x: run * heading(knots, i), y: room * sense }
    }
  }
}

// 1 if the places pass a knot to the right, -1 if to the left, and 0 if neither. Where they turn
// back, the flatter side decides, which leaves the steeper one room to swing round.
fn heading(knots: [Point], i: Int) -> F64 {
  before = if i > 0 { knots[i - 1].direction_to(knots[i]).x } else { 0.0 }
  after = if i < knots.size - 1 { knots[i].direction_to(knots[i + 1]).x } else { 0.0 }
  (before + after).sign()
}

// A knot's direction, going by its neighbors. Its length is at most 1, and less where the places
// turn sharply, so the curve never swings out by more than a third of the way between two knots.
fn natural_tangent(knots: [Point], i: Int) -> Vector {
  require knots.size >= 3

  last = knots.size - 1
  if i == 0 {
    return mirrored(inner_tangent(knots, 1), knots[0].offset_to(knots[1]))
  }

  if i == last {
    return mirrored(inner_tangent(knots, i - 1), knots[i - 1].offset_to(knots[i]))
  }

  inner_tangent(knots, i)
}

// Leans toward the shorter of the two chords, as a centripetal Catmull-Rom spline does.
fn inner_tangent(knots: [Point], i: Int) -> Vector {
  (before, after) = (knots[i - 1].offset_to(knots[i]), knots[i].offset_to(knots[i + 1]))
  (weight_before, weight_after) = (after.length().sqrt(), before.length().sqrt())
  sum = before * (weight_before / before.length()) + after * (weight_after / after.length())
  sum / (weight_before + weight_after)
}

// Reflects a direction in a chord, which makes the first and last spans symmetric, like arcs.
fn mirrored(direction: Vector, chord: Vector) -> Vector {
  chord * (2.0 * direction.dot(chord) / chord.dot(chord)) - direction
}
