// Makes a track of a student's stroke, once that's been placed on the course.
import ./curves { Bezier }
import ./geometry { Point, Vector, max_coordinate, max_place }
import ./polylines
import ./strokes { Stroke }
import ./tracks { Joint, Meeting, Track }

// How near an end has to be, as a share of the distance from the start to the finish. The extra
// keeps a float's error from refusing an end that's right on the limit.
const near = 0.05 + 1e-12

// The stroke as it runs from the start to the finish, or none if its ends aren't near those.
pub fn oriented(stroke: Stroke, start: Point, finish: Point) -> Stroke? {
  reach = start.offset_to(finish).length() * near
  for way in [stroke, stroke.reversed().map(curve => curve.reversed())] {
    misses = [way[0].from - start.vector(), way[way.size - 1].to - finish.vector()]
    if misses.all(miss => miss.length() <= reach) { return way }
  }

  none
}

// The track along an oriented stroke, with its ends shifted onto their targets. Returns none if
// that leaves the range of places.
pub fn track(stroke: Stroke, start: Point, finish: Point) -> Track? {
  if not stroke.all(curve => may_be_in_range(curve)) { return none }
  joints = shifted(cut_up(stroke), start.vector(), finish.vector())
  line = joints.map(joint => joint.at)
  needed =
    polylines.needed(line, (from, to) => not joints[from + 1..to].any(joint => swings(joint)))
  exact = needed.map(i => joints[i])
  var rounded = List<Joint>()
  for joint in exact {
    at = try joint.at.nearest_point()
    if at.x.abs() > max_place or at.y.abs() > max_place { return none }
    rounded.push(Joint { ..joint, at: at.vector() })
  }

  // A line's turns are measured between its rounded places, as any other track's are. But the
  // pieces around a swing are so short that rounding would turn them by several degrees. Two
  // neighboring turns have to agree on the piece between them, so such a line is measured unrounded
  // throughout.
  Track.jointed(if exact.any(joint => swings(joint)) { exact } else { rounded })
}

fn swings(joint: Joint) -> Bool { joint.meeting is :swing(_) }

// A cubic is never steered from over five times as far out as it goes. This turns away curves that
// are too large to cut up, or whose numbers have overflowed.
fn may_be_in_range(curve: Bezier) -> Bool {
  limit = 5.0 * F64(max_coordinate)
  curve.points().all(point => point.x.abs() <= limit and point.y.abs() <= limit)
}

// Points along the stroke, and how its pieces meet at each.
fn cut_up(stroke: Stroke) -> List<Joint> {
  var joints: List<Joint> = [Joint { at: stroke[0].from }]
  moving =
    stroke.filter(curve => curve.heading() is not none and curve.reversed().heading() is not none)
  for i, curve in moving {
    knot = joints.size - 1
    for at in curve.cuts(stroke[0].from) + [curve.to] { joints.push(Joint { at }) }
    if i > 0 {
      joints[knot].meeting = meeting(moving[i - 1], curve, joints[knot - 1].at, joints[knot + 1].at)
    }
  }

  joints
}

// How one curve meets the next, given the cuts on either side.
fn meeting(first: Bezier, second: Bezier, cut_before: Vector, cut_after: Vector) -> Meeting {
  (at, back) = (first.to, first.reversed())
  (before, after) = (at - cut_before, cut_after - at)
  (some(way_back), some(heading)) =
    (back.heading(), second.heading()) else panic("both curves go somewhere")
  arrival = way_back * -1.0

  // The pieces turn a little even where two curves meet smoothly. It's a corner if most of their
  // turn is the curves' own.
  is_corner = arrival.angle_to(heading).abs() >= before.angle_to(after).abs() / 2.0

  // A short handle's bend is too small for any pieces to follow, but friction goes by its angle. So
  // it's timed as a corner. Where there's none already, that's only right for the very tightest.
  share = if is_corner { 0.15 } else { 0.05 }
  if back.has_short_handle(share, after) or second.has_short_handle(share, before) {
    return :swing([arrival, heading])
  }

  :plain(if is_corner { :straight } else { :smooth })
}

// Shares out the two ends' shifts by how far along the line a point is.
fn shifted(joints: [Joint], start: Vector, finish: Vector) -> List<Joint> {
  (along, last) = (polylines.distances(joints.map(joint => joint.at)), joints.size - 1)
  (first_shift, last_shift) = (start - joints[0].at, finish - joints[last].at)
  drift = (last_shift - first_shift) / along[last]
  List.filled_by(joints.size, i => {
    share = along[i] / along[last]
    Joint {
      at: joints[i].at + first_shift * (1.0 - share) + last_shift * share,
      meeting: match joints[i].meeting {
        :plain(lines) => :plain(lines)
        :swing(ways) => :swing(ways.map(way => way + drift * way.length()))
      },
    }
  })
}
