type Small = Int where -6 <= it <= 6
type SmallSize = Int where 0 <= it <= 5

fn at(x: geometry.Coordinate, y: geometry.Coordinate) -> Point { Point { x, y } }

fn disk(center: Point, radius: Radius) -> Obstacle { :circle(Circle { center, radius }) }

fn box(low: Point, high: Point) -> Obstacle { :rectangle(Rectangle { low, high }) }

test "grazing counts as touching, and a micrometer of room doesn't" {
  expect disk(at(0, 0), 5).touches(at(-9, 5), at(9, 5))
  expect not disk(at(0, 0), 5).touches(at(-9, 6), at(9, 6))
  expect box(at(0, 0), at(4, 4)).touches(at(0, 8), at(8, 0))
  expect not box(at(0, 0), at(4, 4)).touches(at(0, 9), at(9, 0))
}

test "a long line can't jump over a wall with no thickness" {
  expect box(at(0, -5), at(0, 5)).touches(at(-1000, 1), at(1000, 2))
}

test "the largest shapes don't overflow" {
  far = max_coordinate
  (a, b) = (at(-far, -far), at(far, far))
  expect not disk(at(far, -far), far).touches(a, b)
  expect disk(at(far, 0), far).touches(a, b)
  expect not box(at(far, -far), at(far, 0)).touches(a, b)
}

test "the first obstacle in the list is the one that's reported" {
  track = [at(0, 0), at(10, 0), at(10, 10)]
  expect first_touched(track, [disk(at(5, 5), 1), disk(at(10, 5), 1), disk(at(5, 0), 1)]) == 1
  expect first_touched(track, [disk(at(5, 5), 1)]) is none
}

// With these step counts, the walk lands exactly on the nearest point and on every crossing.
test "a circle is touched just when a walk along the line enters it" (
  x: Small,
  y: Small,
  run: Small,
  rise: Small,
  radius: SmallSize,
) {
  steps = max(run * run + rise * rise, 1)
  var enters = false
  for step in 0..=steps {
    (across, up) = (x * steps + run * step, y * steps + rise * step)
    if across * across + up * up <= (radius * steps).pow(2) { enters = true }
  }

  expect disk(at(0, 0), radius).touches(at(x, y), at(x + run, y + rise)) == enters
}

test "a rectangle is touched just when a walk along the line enters it" (
  x: Small,
  y: Small,
  run: Small,
  rise: Small,
  width: SmallSize,
  height: SmallSize,
) {
  steps = max(run.abs(), 1) * max(rise.abs(), 1)
  var enters = false
  for step in 0..=steps {
    (across, up) = (x * steps + run * step, y * steps + rise * step)
    if 0 <= across <= width * steps and 0 <= up <= height * steps { enters = true }
  }

  expect box(at(0, 0), at(width, height)).touches(at(x, y), at(x + run, y + rise)) == enters
}
