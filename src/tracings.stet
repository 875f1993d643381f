// Makes a track of a student's stroke, once that's been placed on the course.
import ./curves { Bezier }
import ./geometry { Point, Vector, max_coordinate, max_place }
import ./polylines
import ./strokes { Stroke }
import ./tracks { Joint, Lines, Track }

// How near an end has to be, as a share of the distance from the start to the finish. The extra
// keeps a float's error from refusing an end that's right on the limit.
const near = 0.05 + 1e-12

// The stroke as it runs from the start to the finish, or none if its ends aren't near those.
pub fn oriented(stroke: Stroke, start: Point, finish: Point) -> Stroke? {
  reach = start.offset_to(finish).length() * near
  for way in [stroke, stroke.reversed().map(curve => curve.reversed())] {
    misses = [way[0].from - start.vector(), way[way.size - 1].to - finish.vector()]
    if misses.all(miss => miss.length() <= reach) { return way }
  }

  none
}

// The track along an oriented stroke, with its ends shifted onto their targets. Returns none if
// that leaves the range of places.
pub fn track(stroke: Stroke, start: Point, finish: Point) -> Track? {
  if not stroke.all(curve => may_be_in_range(curve)) { return none }
  (line, meetings) = cut_up(stroke)
  fitted = shifted(line, start.vector(), finish.vector())
  var joints = List<Joint>()
  for i in polylines.needed(fitted, (_, _) => true) {
    at = try fitted[i].nearest_point()
    if at.x.abs() > max_place or at.y.abs() > max_place { return none }
    joints.push(Joint { at, lines: meetings[i] })
  }

  Track.jointed(joints)
}

// A cubic is never steered from over five times as far out as it goes. This turns away curves that
// are too large to cut up, or whose numbers have overflowed.
fn may_be_in_range(curve: Bezier) -> Bool {
  limit = 5.0 * F64(max_coordinate)
  curve.points().all(point => point.x.abs() <= limit and point.y.abs() <= limit)
}

// Points along the stroke, and how its pieces meet at each.
fn cut_up(stroke: Stroke) -> (List<Vector>, List<Lines>) {
  var line: List<Vector> = [stroke[0].from], meetings: List<Lines> = [:smooth]
  var arrival: Vector? = none
  for curve in stroke {
    heading = curve.heading() else continue
    joint = line.size - 1
    line.append(curve.cuts(curve, stroke[0].from) + [curve.to])
    meetings.grow_to(line.size, :smooth)

    // The pieces turn a little even where two curves meet smoothly. It's a corner if most of their
    // turn is the curves' own.
    if arrival is some(before) {
      turn = (line[joint] - line[joint - 1]).angle_to(line[joint + 1] - line[joint])
      if before.angle_to(heading).abs() >= turn.abs() / 2.0 { meetings[joint] = :straight }
    }

    arrival = curve.reversed().heading().map(back => back * -1.0)
  }

  (line, meetings)
}

// Shares out the two ends' shifts by how far along the line a point is.
fn shifted(line: [Vector], start: Vector, finish: Vector) -> List<Vector> {
  (along, last) = (polylines.distances(line), line.size - 1)
  List.filled_by(line.size, i => {
    share = along[i] / along[last]
    line[i] + (start - line[0]) * (1.0 - share) + (finish - line[last]) * share
  })
}
