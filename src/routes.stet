// Finds a way through the obstacles for the challenger to start from, even if no student has.
//
// This is Dijkstra's search over a grid and the edges of the obstacles, with a real bead. It keeps
// one bead for each waypoint, so it can miss a route that needs a slower or a warmer one.
import math { tau }
import ./beads { Bead }
import ./courses { Course }
import ./geometry { Distance, Point, Vector }
import ./obstacles { Obstacle }
import ./tracks { Curvature, Track }

// The quickest way to a waypoint can waste the energy that's needed to go on from there.
pub type Aim = least_time | least_heat

const grid_size = 20
const sides_around_circle = 16

// The best way to a waypoint so far. `from` is the waypoint before it.
data Arrival { bead: Bead, seconds: F64, from: Size? }

fn Arrival.cost(self, aim: Aim) -> (Int, F64) {
  match aim {
    :least_time => (0, @seconds)
    :least_heat => (@bead.heat, @seconds)
  }
}

pub fn find(course: Course, aim: Aim) -> Track? {
  places = [course.start, course.finish] + waypoints(course)
  (start, finish) = (0, 1)
  var arrivals: List<Arrival?> = List.filled(places.size, none)
  arrivals[start] = Arrival { bead: Bead.released_at(course.start), seconds: 0.0, from: none }

  var open = List.filled_by(places.size, i => i)
  loop {
    here = try open.filter(i => arrivals[i] is not none).min_by(i => reached(arrivals, i).cost(aim))
    if here == finish { return Track.joining(path_to(finish, arrivals), :straight) }
    open.retain(i => i != here)

    arrival = reached(arrivals, here)
    heading = arrival.from.map(from => places[from].offset_to(places[here]))
    for next in open {
      (bead, seconds) = hop(arrival.bead, heading, places[next], course) else continue
      better = Arrival { bead, seconds: arrival.seconds + seconds, from: here }
      if arrivals[next] is some(known) and known.cost(aim) <= better.cost(aim) { continue }
      if is_blocked(places[here], places[next], course) { continue }
      arrivals[next] = better
    }
  }
}

fn is_blocked(from: Point, to: Point, course: Course) -> Bool {
  not obstacles.is_clear([from, to], course.obstacles, course.clearance)
}

fn reached(arrivals: [Arrival?], place: Int) -> Arrival {
  arrivals[place] else panic("the search has been there")
}

fn path_to(place: Size, arrivals: [Arrival?]) -> List<Point> {
  var path = List<Point>(), next: Size? = place
  while next is some(here) {
    arrival = reached(arrivals, here)
    path.push(arrival.bead.at)
    next = arrival.from
  }

  path.reversed()
}

// Turns a bead toward the target and slides it there, unless it would stall.
fn hop(bead: Bead, heading: Vector?, target: Point, course: Course) -> (Bead, F64)? {
  angle = heading.map(before => before.angle_to(bead.at.offset_to(target)).abs()) else 0.0
  turned = bead.cornered(angle, course.friction)
  straight = Curvature { first_half: 0.0, second_half: 0.0 }
  there = turned.slid_toward(target, straight, course.friction)
  if there.at != target or (there.motion == 0 and target != course.finish) { return none }
  (there, turned.seconds_until(there))
}

// Different places below the start and clear of every obstacle.
fn waypoints(course: Course) -> List<Point> {
  span = course.start.offset_to(course.finish)
  var candidates = List<Vector>()

  // The grid goes well below the finish, since a deep dive can pay for itself.
  depth = span.y.abs() + span.x.abs() / 2.0
  for column in 0..=grid_size {
    for row in 1..=grid_size {
      offset = Vector { x: span.x * F64(column), y: -depth * F64(row) } / F64(grid_size)
      candidates.push(course.start.vector() + offset)
    }
  }

  // The margin is at least a few micrometers, so that rounding can't use it up.
  margin = span.length() / 2000.0 + 3.0
  for obstacle in course.obstacles {
    candidates.append(around(obstacle, course.clearance, margin))
  }

  var places = Set.of(candidates.filter_map(candidate => candidate.nearest_point()))
  places.retain(place => place.y < course.start.y and place != course.finish)
  places.retain(place => not is_blocked(place, place, course))
  places.keys()
}

// The corners of a polygon that keeps the clearance from the obstacle, with the margin to spare.
fn around(obstacle: Obstacle, clearance: Distance, margin: F64) -> List<Vector> {
  match obstacle {
    :circle(circle) =>
      ring(F64(circle.radius + clearance) + margin, 0.0).map(out => circle.center.vector() + out)
    :rectangle(box) if clearance == 0 => {
      low = box.low.vector() - Vector { x: margin, y: margin }
      high = box.high.vector() + Vector { x: margin, y: margin }
      [low, Vector { x: low.x, y: high.y }, high, Vector { x: high.x, y: low.y }]
    }
    // Each corner gets a quarter of a ring, turned so that it has sides along the rectangle's.
    :rectangle(box) => ring(F64(clearance) + margin, 0.5).map(out => {
      x = if out.x < 0.0 { box.low.x } else { box.high.x }
      y = if out.y < 0.0 { box.low.y } else { box.high.y }
      Point { x, y }.vector() + out
    })
  }
}

// The corners of a polygon that just holds a circle at (0, 0), turned by a share of one side.
fn ring(radius: F64, turn: F64) -> List<Vector> {
  step = tau / F64(sides_around_circle)
  reach = radius / (step / 2.0).cos()
  List.filled_by(sides_around_circle, i => {
    angle = step * (F64(i) + turn)
    Vector { x: angle.cos(), y: angle.sin() } * reach
  })
}
