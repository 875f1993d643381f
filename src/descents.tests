import math { pi }
import ./geometry { Vector }
import ./helpers { Percent, Small, friction_of, point, seconds, track }
import ./splines

const g = 9.81

fn stall(slide: Track, friction: Friction) -> Stall {
  :stalled(found) = descend(slide, friction) else panic("the bead finished")
  found
}

test "a fall and a ramp take the textbook's times" {
  expect seconds(track([(0.0, 5.0), (0.0, 0.0)]), 1.0).is_near((10.0 / g).sqrt(), 1e-6)

  friction = each(0.0, 0.1, 0.7)
  acceleration = g * (0.6 - friction * 0.8)
  ramp = track([(0.0, 3.0), (each(4.0, -4.0), 0.0)])
  expect seconds(ramp, friction).is_near((10.0 / acceleration).sqrt(), 1e-6)
}

test "half a cycloid takes pi times the root of r over g" {
  cycloid = track(
    List.filled_by(41, i => {
      angle = pi * F64(i) / 40.0
      (angle - angle.sin(), angle.cos() - 1.0)
    }),
    :smooth,
  )

  expect seconds(cycloid, 0.0).is_near(pi / g.sqrt(), 1e-4)
}

test "a corner multiplies the speed by exp(-friction * angle)" {
  speed = (2.0 * g * 5.0).sqrt() * (-0.2 * pi / 2.0).exp()
  on_the_flat = (speed - (speed * speed - 2.0 * 0.2 * g * 4.0).sqrt()) / (0.2 * g)
  elbow = track([(0.0, 5.0), (0.0, 0.0), (4.0, 0.0)])
  expect seconds(elbow, 0.2).is_near((10.0 / g).sqrt() + on_the_flat, 1e-5)
}

test "a bead stalls at the height that it started from, and slides back" {
  hill = stall(track([(0.0, 2.0), (1.0, 0.0), (3.0, 4.0), (9.0, -9.0)]), 0.0)
  expect hill.at == point(2.0, 2.0) and hill.slides_back
}

test "a bead stalls on a hilltop that's level with the start, but may finish on one" {
  expect stall(track([(0.0, 2.0), (1.0, 0.0), (2.0, 2.0), (3.0, 0.0)]), 0.0).at == point(2.0, 2.0)
  expect seconds(track([(0.0, 1.0), (1.0, 0.0), (2.0, 1.0)]), 0.0).is_near(4.0 / g.sqrt(), 1e-6)
}

test "a bead that's a micrometer short doesn't finish" {
  expect descend(track([(0.0, 1.0), (1.0, 0.0), (2.0, 1.000001)]), 0.0) is :stalled(_)
}

test "friction holds a bead on a slope that's no steeper than its coefficient" {
  never_moves = Stall { after: 0, at: point(0.0, 1.0), slides_back: false }
  expect stall(track([(0.0, 1.0), (10.0, 0.0)]), 0.1) == never_moves
  expect stall(track([(0.0, 1.0), (10.0, 1.0)]), 0.0) == never_moves
  expect stall(track([(0.0, 1.0), (1.0, 2.0), (2.0, 0.0)]), 0.0) == never_moves
  expect not stall(track([(0.0, 1.0), (0.0, 0.0), (10.0, 0.5)]), 0.3).slides_back
}

// The model: Newton's law for a bead on the curve y = -x/2 - sin(x) * waviness, in small steps of
// time. It returns when and where the bead reaches x = 12 or stops.
fn newton(waviness: F64, friction: F64) -> (F64, F64) {
  step = 2e-5
  var x = 0.0, speed = 0.0, time = 0.0
  while x < 12.0 and speed >= 0.0 {
    slope = -0.5 - waviness * x.cos()
    stretch = (1.0 + slope * slope).sqrt()
    curvature = waviness * x.sin() / stretch.powi(3)
    pressure = g / stretch + speed * speed * curvature
    speed += (-g * slope / stretch - friction * pressure.abs()) * step
    x += speed / stretch * step
    time += step
  }

  (time, x)
}

test "dips and humps agree with Newton's law, whether the bead finishes or stalls" {
  (waviness, friction) = (each(0.3, 0.8, 1.5), each(0.0, 0.1, 0.25, 0.6))
  var xs = List.filled_by(61, i => F64(i) / 5.0)

  // The top of a hump needs a place of its own, so the nearest one is moved there.
  if waviness > 0.5 {
    for top in [2.0, 4.0].map(turns => turns * pi - (-0.5 / waviness).acos()) {
      xs[(top * 5.0).round().to_int() else panic("it's under 60")] = top
    }
  }

  waves = track(xs.map(x => (x, -x / 2.0 - x.sin() * waviness)), :smooth)
  (time, x) = newton(waviness, friction)
  if x >= 12.0 {
    expect seconds(waves, friction).is_near(time, 0.002)
  } else {
    stop = stall(waves, friction)
    expect (F64(stop.at.x) / 1e6).is_near(x, 0.005)
    expect (F64(stop.after) / 1e6).is_near(time, 0.01)
  }
}

fn parabola(points: Size, scale: F64) -> Track {
  track(
    List.filled_by(points + 1, i => {
      share = F64(i) / F64(points)
      (10.0 * share * share * scale, -5.0 * share * scale)
    }),
    :smooth,
  )
}

test "a curve takes the same time however densely it's traced, and scales with its size" {
  (points, scale) = (each(300, 2000, 50_000), each(0.01, 1.0, 40.0))
  expected = seconds(parabola(60, 1.0), 0.2) * scale.sqrt()
  expect expected.is_finite()
  expect seconds(parabola(points, scale), 0.2).is_near(expected, expected / 2000.0)
}

test "any track on the board can be timed" (path: List<Point>, lines: tracks.Lines, grip: Percent) {
  any_track = splines.typed_track(path, lines) else return
  _ = descend(any_track, F64(grip) / 100.0)
}

// The model: the textbook's steady acceleration on each straight piece, in meters. It returns when
// and where the bead finishes or stops. That's none if it has within a centimeter of just enough
// energy for a piece, since rounding then matters. The tests above have those cases.
fn textbook(path: [Vector], friction: F64) -> (F64, Vector, Bool)? {
  var speed = 0.0, time = 0.0
  for i in 1..path.size {
    piece = path[i] - path[i - 1]
    if i > 1 {
      before = path[i - 1] - path[i - 2]
      cosine = before.dot(piece) / before.length() / piece.length()
      speed *= (-friction * cosine.clamp(-1.0, 1.0).acos()).exp()
    }

    acceleration = -g * (piece.y + friction * piece.x.abs()) / piece.length()
    squared = speed * speed + 2.0 * acceleration * piece.length()
    if squared.abs() < 2.0 * g * 0.01 { return none }
    if squared < 0.0 {
      share = speed * speed / (speed * speed - squared)
      return (time - speed / acceleration, path[i - 1] + piece * share, false)
    }

    time += 2.0 * piece.length() / (speed + squared.sqrt())
    speed = squared.sqrt()
  }

  (time, path[path.size - 1], true)
}

type Corners = List<(Small, Small)> where it.size <= 5

test "any track with corners agrees with the textbook" (corners: Corners, grip: Percent) {
  zigzag = track([(0.0, 3.0)] + corners.map(((x, y)) => (F64(x), F64(y))) + [(2.0, -5.0)])
  friction = friction_of(grip)
  (time, place, finishes) =
    textbook(zigzag.points.map(at => at.vector() / 1e6), friction) else return
  if finishes {
    expect seconds(zigzag, friction).is_near(time, time / 2000.0)
  } else {
    stop = stall(zigzag, friction)
    expect (stop.at.vector() / 1e6 - place).length() <= 0.001
    expect (F64(stop.after) / 1e6).is_near(time, time / 2000.0)
  }
}

test "a bead that stops just past the edge of a shelf stays there" {
  bottom = [(0.0, 1.0), (1.0, 0.0)]
  edge = F64(stall(track(bottom + [(3.0, 2.0)]), 0.1).at.y - each(2..=8)) / 1e6
  stop = stall(track(bottom + [(1.0 + edge, edge), (3.0, edge)]), 0.1)
  expect 0 < stop.at.x - point(1.0 + edge, edge).x <= 100 and not stop.slides_back
}

test "a bead that stops at the foot of a slope is held by the shelf behind it" {
  drop = [(0.0, 0.3), (0.0, 0.0)]
  foot = F64(stall(track(drop + [(9.0, 0.0)]), 0.1).at.x - 10) / 1e6
  stop = stall(track(drop + [(foot, 0.0), (foot + 1.0, 0.2)]), 0.1)
  expect stop.at.x > point(foot, 0.0).x and stop.at.y == 0 and not stop.slides_back
}

test "a bead that rounding holds on a borderline slope doesn't jump to a distant joint" {
  bottom = [(0.0, 1.0), (1.0, 0.0)]
  edge = F64(stall(track(bottom + [(3.0, 2.0)]), 0.1).at.y - 2000) / 1e6
  stop = stall(track(bottom + [(1.0 + edge, edge), (11.0 + edge, edge + 1.00001)]), 0.1)
  expect stop.at.x > point(1.009 + edge, edge).x and not stop.slides_back
}

test "a gentle ramp on a table takes the same time in 250 pieces as in one" {
  jointed = track(List.filled_by(251, i => (0.004 * F64(i), -0.00044 * F64(i))))
  whole = track([(0.0, 0.0), (1.0, -0.11)])
  expect seconds(jointed, 0.1001).is_near(seconds(whole, 0.1001), 1e-4)
}

// Each step is a run and what's added to the fall that friction would take, in micrometers.
type Run = Int where 1 <= it <= 5000
type Spare = Int where -2 <= it <= 2
type Steps = List<(Run, Spare)> where 1 <= it.size <= 12
type Pieces = Int where 1 <= it <= 250

fn near_the_limit(steps: [(Run, Spare)], grip: Percent) -> Track {
  var at = point(0.0, 0.0), path: List<Point> = [at]
  for (run, spare) in steps {
    at = Point { x: at.x + run, y: at.y - run * grip / 100 - spare }
    path.push(at)
  }

  Track.joining(path, :straight) else panic("every step has a run")
}

// On straight pieces, friction takes its coefficient times the run, and a corner only adds to that.
test "a bead only finishes if its drop pays for the friction" (steps: Steps, grip: Percent) {
  slope = near_the_limit(steps, grip)
  (run, drop) = (slope.finish().x, -slope.finish().y)
  if grip > 0 and descend(slope, F64(grip) / 100.0) is :finished(_) {
    expect drop * 100 > run * grip
  }
}

test "a ramp takes the textbook's time in any number of pieces" (
  step: (Run, Spare),
  pieces: Pieces,
  grip: Percent,
) {
  ramp = near_the_limit(List.filled(pieces, step), grip)
  (run, drop, friction) = (ramp.finish().x, -ramp.finish().y, F64(grip) / 100.0)
  left = F64(drop * 100 - run * grip) / 100.0
  if left <= 0.0 {
    expect stall(ramp, friction).after == 0
  } else {
    time = ramp.finish().vector().length() * (2.0 / (g * 1e6 * left)).sqrt()

    // Each piece's loss may be a nanometer out.
    expect seconds(ramp, friction).is_near(time, time * 0.001 * F64(pieces) / left + 1e-6)
  }
}

// These results are those of the same curves in 20,000 pieces to a span, with nothing rounded.
test "a curve that sets off gently takes its true time" {
  gentle = track([(0.0, 5.0), (3.8, 3.3), (5.1, 1.5), (10.0, 1.0)], :smooth)
  expect seconds(gentle, 0.1).is_near(2.772, 0.005)
}

test "a curve with a slow shelf takes its true time" {
  shelf = [(1.6, 3.9), (5.8, 3.5), (7.2, 0.3), (8.6, 0.8)]
  expect seconds(track([(0.0, 5.0)] + shelf + [(10.0, 1.0)], :smooth), 0.2).is_near(4.973, 0.005)
}

test "a bead gets no time if tight bends would stall it" {
  bends = [(1.0, 3.1), (1.4, 2.8), (3.4, 2.7), (8.0, 1.6), (8.9, 0.5)]
  expect descend(track([(0.0, 5.0)] + bends + [(10.0, 1.0)], :smooth), 0.25) is :stalled(_)
}

test "a smooth track through places in a line is the straight ramp" {
  drop = each(0.11, 0.101)
  ramp = track([(0.0, drop), (1.0, 0.0)])
  twin = track([(0.0, drop), (0.5, drop / 2.0), (1.0, 0.0)], :smooth)
  expect seconds(twin, 0.1).is_near(seconds(ramp, 0.1), 1e-4)
}
