import ./challengers
import ./helpers { box, course_to, disk }

fn has_legal_route(course: Course, aim: Aim) -> Bool {
  find(course, aim) is some(route) and challengers.clear_time(route, course) is not none
}

test "it threads a gap of a centimeter in a wall" {
  wall = [box(4.0, -2.0, 4.1, 50.0), box(4.0, -50.0, 4.1, -2.01)]
  expect has_legal_route(course_to(10.0, -4.0, 0.1, wall), each(Aim.all))
}

test "it threads a gap that leaves a centimeter between the clearances, and no narrower one" {
  // The second gap is aslant, between two corners, which square clearances would shut.
  wall = each(
    [box(4.0, -2.0, 5.0, 50.0), box(4.0, -50.0, 5.0, -2.5)],
    [box(4.3, -2.0, 5.0, 50.0), box(3.0, -50.0, 4.0, -2.4)],
  )

  (course, aim) = (course_to(10.0, -4.0, 0.1, wall), each(Aim.all))
  expect has_legal_route(Course { ..course, clearance: 245_000 }, aim)
  expect find(Course { ..course, clearance: 250_000 }, aim) is none
}

test "it doubles back between shelves" {
  shelves = [box(-50.0, -2.1, 3.0, -2.0), box(-3.0, -5.1, 50.0, -5.0), disk(0.0, -3.5, 0.5)]
  expect has_legal_route(course_to(0.0, -8.0, 0.05, shelves), each(Aim.all))
}

test "with no friction, it reaches a finish that's level with the start" {
  expect has_legal_route(course_to(-5.0, 0.0, 0.0, [disk(-2.5, -1.0, 2.0)]), each(Aim.all))
}

test "saving heat finds a way when there's barely enough energy" {
  expect has_legal_route(course_to(10.0, -3.1, 0.3, [disk(5.0, -1.4, 0.2)]), :least_heat)
}

test "there's no route uphill, through a whole wall or against too much friction" {
  aim = each(Aim.all)
  expect find(course_to(5.0, 0.1, 0.0), aim) is none
  expect find(course_to(5.0, -3.0, 0.0, [box(2.0, -1000.0, 2.0, 1.0)]), aim) is none
  expect find(course_to(10.0, -1.0, 0.5), aim) is none
}

type Tenths = Int where 1 <= it <= 60

test "a route that it finds is legal" (
  disks: List<(Tenths, Tenths, Tenths)>,
  grip: Tenths,
  aim: Aim,
) {
  in_the_way = disks.first_items(8)
    .map(((x, y, size)) => { disk(F64(x) / 10.0, F64(-y) / 10.0, F64(size) / 50.0) })

  course = course_to(6.0, -3.0, F64(grip - 1) / 150.0, in_the_way)
  route = find(course, aim) else return
  expect challengers.clear_time(route, course) is not none
}
