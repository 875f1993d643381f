type Small = Int where -6 <= it <= 6
type SmallSize = Int where 0 <= it <= 5

fn at(x: geometry.Coordinate, y: geometry.Coordinate) -> Point { Point { x, y } }

fn disk(center: Point, radius: Distance) -> Obstacle { :circle(Circle { center, radius }) }

fn box(low: Point, high: Point) -> Obstacle { :rectangle(Rectangle { low, high }) }

test "grazing counts as touching, and a micrometer of room doesn't" {
  expect disk(at(0, 0), 5).touches(at(-9, 5), at(9, 5))
  expect not disk(at(0, 0), 5).touches(at(-9, 6), at(9, 6))
  expect box(at(0, 0), at(4, 4)).touches(at(0, 8), at(8, 0))
  expect not box(at(0, 0), at(4, 4)).touches(at(0, 9), at(9, 0))
}

test "a long line can't jump over a wall with no thickness" {
  expect box(at(0, -5), at(0, 5)).touches(at(-1000, 1), at(1000, 2))
}

test "the largest shapes don't overflow" {
  far = max_coordinate
  (a, b) = (at(-far, -far), at(far, far))
  expect not disk(at(far, -far), far).touches(a, b)
  expect disk(at(far, 0), far).touches(a, b)
  expect not box(at(far, -far), at(far, 0)).touches(a, b)
}

test "the first obstacle in the list is the one that's reported" {
  track = [at(0, 0), at(10, 0), at(10, 10)]
  expect first_touched(track, [disk(at(5, 5), 1), disk(at(10, 5), 1), disk(at(5, 0), 1)]) == 1
  expect first_touched(track, [disk(at(5, 5), 1)]) is none
}

// With these step counts, the walk lands exactly on the nearest point and on every crossing.
test "a circle is touched just when a walk along the line enters it" (
  x: Small,
  y: Small,
  run: Small,
  rise: Small,
  radius: SmallSize,
) {
  steps = max(run * run + rise * rise, 1)
  var enters = false
  for step in 0..=steps {
    (across, up) = (x * steps + run * step, y * steps + rise * step)
    if across * across + up * up <= (radius * steps).pow(2) { enters = true }
  }

  expect disk(at(0, 0), radius).touches(at(x, y), at(x + run, y + rise)) == enters
}

test "a rectangle is touched just when a walk along the line enters it" (
  x: Small,
  y: Small,
  run: Small,
  rise: Small,
  width: SmallSize,
  height: SmallSize,
) {
  steps = max(run.abs(), 1) * max(rise.abs(), 1)
  var enters = false
  for step in 0..=steps {
    (across, up) = (x * steps + run * step, y * steps + rise * step)
    if 0 <= across <= width * steps and 0 <= up <= height * steps { enters = true }
  }

  expect box(at(0, 0), at(width, height)).touches(at(x, y), at(x + run, y + rise)) == enters
}

test "past a rectangle's corner, the distance is measured from that corner" {
  (x, y, reach) = (each(-1, 1), each(-1, 1), each(499, 500))
  block = box(at(-100, -100), at(100, 100))
  nearest = at(400 * x, 500 * y)
  expect block.is_within(reach, nearest, nearest) == (reach == 500)
  expect block.is_within(reach, at(0, 800 * y), at(800 * x, 200 * y)) == (reach == 500)
}

test "a track is clear only if all of it is further than the clearance from every obstacle" {
  track = [at(0, 0), at(100, 0), at(100, 100)]
  near = each(disk(at(115, 50), 5), box(at(110, 40), at(110, 60)), box(at(-9, -20), at(200, -10)))
  expect is_clear(track, [disk(at(0, 90), 5), near], 9)
  expect not is_clear(track, [disk(at(0, 90), 5), near], 10)
  expect room_kept(track, [disk(at(0, 90), 5), near], 1000) == 9
  expect room_kept(track, [disk(at(0, 90), 5), near], 4) == 4
}

test "the largest shapes that a course can have don't overflow with the largest clearance" {
  far = geometry.max_place
  (a, b) = (at(-max_coordinate, -max_coordinate), at(max_coordinate, max_coordinate))
  expect disk(at(far, -far), far).is_within(far, a, b)
  expect box(at(-far, -far), at(far, far)).is_within(far, a, b)
  expect not box(at(far, -far), at(far, -far)).is_within(far, a, b)
}

// The walk lands exactly on every crossing of a side, and on the nearest point to every corner.
test "a rectangle is within reach just when a walk along the line comes that near" (
  x: Small,
  y: Small,
  run: Small,
  rise: Small,
  width: SmallSize,
  height: SmallSize,
  reach: SmallSize,
) {
  steps = max(run.abs(), 1) * max(rise.abs(), 1) * max(run * run + rise * rise, 1)
  var comes_near = false
  for step in 0..=steps {
    (across, up) = (x * steps + run * step, y * steps + rise * step)
    (dx, dy) = (across - across.clamp(0, width * steps), up - up.clamp(0, height * steps))
    if dx * dx + dy * dy <= (reach * steps).pow(2) { comes_near = true }
  }

  expect box(at(0, 0), at(width, height)).is_within(reach, at(x, y), at(x + run, y + rise))
    == comes_near
}
