import math { pi }
import ./geometry { Point }
import ./helpers { box, course_to, disk, gap, track }
import ./races
import ./samples { Plan }

fn from_ramp(course: Course, tries: Size, seed: Int = 1) -> Challenger {
  ramp = Track.joining([course.start, course.finish], :straight) else panic("the ends differ")
  best_from([ramp], course, Effort { adjustments: tries, seed }) else panic("the ramp is legal")
}

test "with no friction, a ramp becomes the cycloid, and never beats it" {
  angle = each(pi / 2.0, pi, 1.5 * pi)
  course = course_to(angle - angle.sin(), angle.cos() - 1.0, 0.0)
  ratio = F64(from_ramp(course, 20_000).time) / 1e6 / (angle / 9.81.sqrt())
  expect 1.0 <= ratio <= 1.001
}

// Cuts off each joint, which doubles the pieces. A spline through the joints won't do here: it
// ripples where a dip turns into a hump, so it's a different wire with more friction.
fn rounded_off(points: [Point]) -> List<Point> {
  var finer: List<Point> = [points[0]]
  for i in 1..points.size {
    for share in [0.25, 0.75] {
      cut = points[i - 1].vector() + points[i - 1].offset_to(points[i]) * share
      finer.push(cut.nearest_point() else panic("it's between two points"))
    }
  }

  finer + [points[points.size - 1]]
}

test "its time holds up on a finer curve, so it owes nothing to the size of its pieces" {
  course = course_to(10.0, -4.0, each(0.05, 0.3), [disk(3.0, -3.0, 1.2), box(6.0, -9.0, 7.0, -3.2)])
  best = from_ramp(course, 20_000)
  redrawn = Track.joining(rounded_off(rounded_off(best.track.points)), :smooth)
    else panic("it has a length")
  :finished(time) = descents.descend(redrawn, course.friction) else panic("it stalled")
  expect best.time < best.first_time * 9 / 10
  expect (time - best.time).abs() <= best.time / 1000
}

test "a seed repeats its track, and with no adjustments the sketch is left alone" {
  course = course_to(4.0, -3.0, 0.1)
  expect from_ramp(course, 200).track.points == from_ramp(course, 200).track.points
  expect from_ramp(course, 200).track.points != from_ramp(course, 200, seed: 2).track.points
  expect from_ramp(course, 0).track.points == [course.start, course.finish]
}

test "a sketch is no use if it's blocked, stalls or ends somewhere else" {
  course = course_to(4.0, -3.0, 0.0, [disk(2.0, -1.5, 0.1)])
  sketches = [
    track([(0.0, 0.0), (4.0, -3.0)]),
    track([(0.0, 0.0), (2.0, 1.0), (4.0, -3.0)]),
    track([(0.0, 0.0), (0.0, -3.0)]),
  ]

  expect best_from(sketches, course, Effort { adjustments: 10, seed: 1 }) is none
}

type Eighths = Int where 0 <= it <= 16

test "a clearance changes no entry, and gives way only to one that would win" (
  plan: Plan,
  eighths: Eighths,
) {
  plain = plan.race().course
  meters = plan.unit.meters * F64(eighths) / 8.0
  course = Course { ..plain, clearance: helpers.point(meters, 0.0).x }
  effort = Effort { adjustments: 10, seed: 1 }
  race = races.hold(course, effort)
  expect race.standings == races.hold(plain, effort).standings

  best =
    standings.winner(race.standings.map(standing => standing.run)).map(i => race.standings[i].run)
  own = race.challenger else {
    expect best is none
    return
  }

  expect obstacles.first_touched(own.track.points, course.obstacles) is none
  if best is some(run) { expect run.legal_time() is some(time) and own.time <= time }
  room = gap(own.track, course.obstacles)
  if room <= meters - 1e-9 {
    expect best is some(run) and room > gap(run.entry.track, course.obstacles) - 1.001e-6
    clear = search(course, race.standings.map(standing => standing.run), effort)
    if clear is some(rival) {
      expect best?.legal_time() is some(time) and time < rival.time
    }
  }
}

test "the widest distance is found to within 5%" (a: Distance, b: Distance, c: Distance) {
  [enough, limit, too_much] = [a, b, c].sorted() else panic("there are three")
  found = widest_between(enough, too_much, distance => distance <= limit)
  expect limit * 95 / 100 <= found <= limit
}

test "asking for more never finds less, whichever distances work" (
  a: Distance,
  b: Distance,
  c: Distance,
  salt: u8,
) {
  [enough, less, more] = [a, b, c].sorted() else panic("there are three")
  found =
    [less, more].map(most => widest_between(enough, most, distance => (distance + salt) % 3 > 0))
  expect found[0] <= found[1]
}
