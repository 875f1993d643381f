import ./helpers { Percent, Small, friction_of, point, track }

const g = 9.81

test "a falling bead is where the textbook says, and keeps its speed at the finish" {
  frames = shoot(track([(0.0, 5.0), (0.0, 0.0)]), 0.5, 0.25, 5)
  for i in 0..=4 {
    fallen = g * (F64(i) / 4.0).powi(2) / 2.0 * 1e6
    expect beads.height_of(frames[i].bead.motion).is_near(fallen, 1.0)
      and frames[i].phase is :descending
  }

  expect frames[5].phase is :finished and frames[5].bead.motion == energy_of(5_000_000)
}

test "with no friction, a stalled bead swings back to the start, again and again" {
  // Each slope of this V takes 2 / sqrt(g) seconds.
  frames = shoot(track([(0.0, 1.0), (1.0, 0.0), (3.0, 2.0)]), 0.0, 4.0 / g.sqrt(), 20)
  for i, frame in frames {
    expect frame.bead.at.offset_to(point(2.0 * F64(i % 2), 1.0)).length() <= 2.0
    expect frame.bead.heat == 0
  }
}

test "with friction, each swing is lower, and the bead ends at the bottom" {
  frames = shoot(track([(0.0, 1.0), (1.0, 0.0), (3.0, 2.0)]), 0.1, 0.001, 20_000)
  var peaks = List<F64>()
  for i in 1..frames.size - 1 {
    height = frames[i].bead.at.y
    if frames[i - 1].bead.at.y < height and height >= frames[i + 1].bead.at.y {
      peaks.push(F64(height))
    }
  }

  // A swing keeps 0.9 on the way down, exp(-0.1 pi) at the corner, and 1 / 1.1 on the way up.
  kept = 0.9 * 0.730403 / 1.1
  for i in 0..5 { expect peaks[i].is_near(1e6 * kept.powi(i + 1), 5.0) }
  expect frames[20_000].phase is :resting
  expect frames[20_000].bead.at.offset_to(point(1.0, 0.0)).length() <= 5.0
}

test "the film shows the race that was timed" (
  through: List<(Small, Small)>,
  lines: tracks.Lines,
  grip: Percent,
) {
  middle = through.first_items(12).map(((x, y)) => (F64(x), F64(y)))
  slide = track([(0.0, 3.0)] + middle + [(5.0, 0.0)], lines)
  friction = friction_of(grip)
  frames = shoot(slide, friction, 0.05, 600)
  outcome = descents.descend(slide, friction)
  for i, frame in frames {
    now = i * 50_000
    expect i == 0 or frame.bead.heat >= frames[i - 1].bead.heat
    match outcome {
      :finished(time) => if now != time {
        expect frame.phase == if now < time { :descending } else { :finished }
      }
      :stalled(stall) => {
        expect frame.phase is not :finished
        if now < stall.after { expect frame.phase is :descending }
        if now > stall.after and not stall.slides_back { expect frame.bead.at == stall.at }
      }
    }
  }
}

// A coil that sinks as it goes, in meters. It's upside down at the top of each turn.
fn coil(angle: F64, sinking: F64) -> (F64, F64) {
  (angle / 2.0 + 1.0 - angle.cos(), -angle.sin() - sinking * angle)
}

const coil_angle = 9.0

// The model: Newton's law for a bead on the coil, in small steps of time. It returns the angle that
// the bead is at after each tenth of a second. The speed is negative while it slides back.
fn newton(sinking: F64, friction: F64) -> List<F64> {
  step = 2e-5
  var angles = List<F64>(), angle = 0.0, speed = 0.0
  for i in 0..=200_000 {
    if i % 5000 == 0 { angles.push(min(angle, coil_angle)) }
    if angle >= coil_angle { continue }
    (run, rise) = (0.5 + angle.sin(), -angle.cos() - sinking)
    stretch = (run * run + rise * rise).sqrt()
    curvature = (run * angle.sin() - rise * angle.cos()) / stretch.powi(3)
    braking = friction * (g * run / stretch + speed * speed * curvature).abs() * step
    speed -= g * rise / stretch * step
    speed -= speed.clamp(-braking, braking)
    angle += speed / stretch * step
  }

  angles
}

test "loops and slides back agree with Newton's law, to the left and to the right" {
  (sinking, friction, side) = (each(0.1, 0.5), each(0.0, 0.05, 0.3), each(1.0, -1.0))
  places = List.filled_by(91, i => coil(coil_angle * F64(i) / 90.0, sinking))
  frames = shoot(track(places.map(((x, y)) => (side * x, y)), :smooth), friction, 0.1, 40)
  for i, angle in newton(sinking, friction) {
    (x, y) = coil(angle, sinking)
    expect frames[i].bead.at.offset_to(point(side * x, y)).length() <= 10_000.0
  }
}

test "a bead that stops just past a joint slides back, as it does with no joint there" {
  slope = each(0.2, 1.0, 5.0)
  bottom = [(0.0, 1.0), (1.0, 0.0)]
  top = (11.0, 10.0 * slope)
  plain = track(bottom + [top])
  :stalled(stall) = descents.descend(plain, 0.1) else panic("the hill is above the start")
  expected = shoot(plain, 0.1, 0.1, 40)

  for short in 0..=30 {
    y = F64(stall.at.y - short) / 1e6
    jointed = track(bottom + [(1.0 + y / slope, y), top])
    expect descents.descend(jointed, 0.1) is :stalled(own) and own.slides_back
    for i, frame in shoot(jointed, 0.1, 0.1, 40) {
      // Near rest, a micrometer of energy is 4 mm/s, so rounding can shift the turn by a few ms.
      expect frame.bead.at.offset_to(expected[i].bead.at).length() <= 10_000.0
    }
  }
}

test "a bead doesn't come to rest on the side of a bowl" {
  size = F64(each(1..=100)) / 100.0
  bowl = track([(0.0, size), (size, 0.0), (2.5 * size, 2.0 * size)], :smooth)
  end = shoot(bowl, 0.02, 600.0, 1)[1]
  lowest = bowl.points.map(at => at.y).min() else panic("a track has points")
  expect end.phase is :resting and F64(end.bead.at.y - lowest) / 1e6 <= size / 1000.0
}
