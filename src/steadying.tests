import math { pi, tau }
import random
import ./geometry { Vector }
import ./helpers { Percent, box, course_to, disk, point, seconds, track }
import ./tracks { Lines }
import ./samples
import ./strokes
import ./tracings

// Samples along every piece, and measures to every piece of the other line.
fn check_near(line: Track, other: Track, reach: Int) {
  var hint = 0
  count = other.points.size - 1
  for i in 1..line.points.size {
    for share in [0.0, 0.25, 0.5, 0.75] {
      place = line.points[i - 1].vector() + line.points[i - 1].offset_to(line.points[i]) * share
      var tried = 0
      while place.distance_to_piece(other.points[hint].vector(), other.points[hint + 1].vector())
          > F64(reach) + 1e-6 {
        (hint, tried) = ((hint + 1) % count, tried + 1)
        expect tried < count
      }
    }
  }
}

// Steadies a track, and checks the rules that must always hold. Returns its time.
fn checked_seconds(shaky: Track, course: Course) -> F64 {
  calm = steady(shaky, course)
  expect calm.start() == shaky.start() and calm.finish() == shaky.finish()
  check_near(calm, shaky, course.wobble)
  check_near(shaky, calm, course.wobble)
  expect seconds(calm, course.friction) <= seconds(shaky, course.friction)
  expect obstacles.first_touched(calm.points, course.obstacles)
    == obstacles.first_touched(shaky.points, course.obstacles)
  seconds(calm, course.friction)
}

// A cycloid on a sheet of A4, with each place rounded to a millimeter.
fn tracing(places: Int, lines: Lines) -> Track {
  path = List.filled_by(places + 1, i => {
    angle = pi * F64(i) / F64(places)
    ((0.08 * (angle - angle.sin())).round_to(3), (0.08 * (1.0 + angle.cos())).round_to(3))
  })

  track(path, lines)
}

fn paper(friction: F64) -> Course {
  Course { ..course_to(0.251, 0.0, friction), start: point(0.0, 0.16), wobble: 1000 }
}

test "a tracing takes its curve's time, however many places it has" {
  (friction, expected) = each((0.1, 0.303), (0.3, 0.358))
  shaky = tracing(each(20, 40, 80, 200), each(Lines.all))
  expect (checked_seconds(shaky, paper(friction)) / expected).is_near(1.0, 0.01)
}

test "a wobble that's far too large doesn't flatten a tracing" {
  course = Course { ..paper(0.3), wobble: each(20_000, 500_000_000) }
  expect (checked_seconds(tracing(200, each(Lines.all)), course) / 0.358).is_near(1.0, 0.01)
}

// What a student meant to draw, from (0, 0) to (10, -4).
type Meant = ramp | dip | dip_and_hump | elbow

fn Meant.at(self, t: F64) -> Vector {
  match self {
    :ramp => Vector { x: 10.0 * t, y: -4.0 * t }
    :dip => Vector { x: 3.0 * t + 7.0 * t * t, y: -9.0 * t + 5.0 * t * t }
    :dip_and_hump => Vector { x: 10.0 * t, y: -4.0 * t - 0.8 * (tau * t).sin() }
    :elbow => Vector {
      x: max(5.0 * t, 40.0 / 3.0 * t - 10.0 / 3.0),
      y: max(-7.5 * t, -(7.0 + 5.0 * t) / 3.0),
    }
  }
}

// Each strays by up to 4 cm.
type Hand = steady | wavy | zigzag | jittery | curly

fn Hand.draw(self, meant: Meant, seed: Int = 1) -> Track {
  var rng = random.new(seed), path: List<(F64, F64)> = [(0.0, 0.0)]
  count = if self is :curly { 1200 } else { 200 }
  for i in 1..count {
    t = F64(i) / F64(count)
    phase = tau * F64(i) / 8.0
    shake = match self {
      :steady => Vector { x: 0.0, y: 0.0 }
      :wavy => Vector { x: 0.6, y: 0.8 } * phase.sin()
      :zigzag => Vector { x: 0.6, y: 0.8 } * (4.0 * phase).cos()
      :jittery => Vector { x: rng.float() - 0.5, y: rng.float() - 0.5 } * 1.4
      :curly => Vector { x: phase.cos(), y: phase.sin() } / 2.0
    }

    place = meant.at(t) + shake * 0.04
    path.push((place.x, place.y))
  }

  track(path + [(10.0, -4.0)])
}

fn hall() -> Course { Course { ..course_to(10.0, -4.0, 0.1), wobble: 50_000 } }

test "shakes of any kind cost almost nothing, and gain almost nothing" (
  meant: Meant,
  hand: Hand,
  seed: u8,
) {
  clean = Track.joining(Hand.steady.draw(meant).points, :smooth) else panic("it has a length")
  ratio = checked_seconds(hand.draw(meant, seed), hall()) / seconds(clean, hall().friction)

  // Random shakes also add up to long, gentle bends, which can't be told from those that were
  // meant.
  expect ratio.is_near(1.0, if hand is :jittery { 0.015 } else { 0.01 })
}

test "a line that opens with a curl gains nothing by losing it" {
  clean =
    Track.joining(Hand.steady.draw(:dip_and_hump).points, :smooth) else panic("it has a length")
  ratio = checked_seconds(Hand.curly.draw(:dip_and_hump), hall()) / seconds(clean, hall().friction)
  expect ratio.is_near(1.0, 0.01)
}

type Degrees = Int where 0 <= it < 360
type Hundredths = Int where 1 <= it <= 100

// A place within half the wobble of the start.
data Slip { degrees: Degrees, reach: Hundredths }
type Slips = List<Slip> where 1 <= it.size <= 4

// A parabola to (10, -4) that sets off toward (6, -drop), from wherever the slips leave the pen.
fn after_slips(slips: [Slip], wobble: Int, drop: F64) -> Track {
  shake = [Vector { x: 0.0, y: 0.0 }] + slips.map(slip => {
    angle = F64(slip.degrees).to_radians()
    Vector { x: angle.cos(), y: angle.sin() } * (F64(wobble * slip.reach) / 200.0)
  })

  drawn("M{shake.map(at => "{at.x} {at.y}").join(" ")}Q6e6 {-1e6 * drop} 10e6 -4e6")
}

// The path is in micrometers.
fn drawn(commands: Str) -> Track {
  tracings.track(strokes.of_path(commands)[0], point(0.0, 0.0), point(10.0, -4.0))
    else panic("it's in range")
}

type Wobble = Int where 10_000 <= it <= 200_000
type Decimeters = Int where 12 <= it <= 60

test "any opening shake costs almost nothing" (slips: Slips, wobble: Wobble, drop: Decimeters) {
  course = Course { ..hall(), wobble }
  clean = seconds(after_slips([], wobble, F64(drop) / 10.0), course.friction)
  expect checked_seconds(after_slips(slips, wobble, F64(drop) / 10.0), course) <= 1.01 * clean
}

test "an opening shake doesn't flatten a shallow curve that's quicker than a ramp" {
  shaky = after_slips([Slip { degrees: 0, reach: 1 }], 46_441, 2.5)
  expect checked_seconds(shaky, Course { ..hall(), wobble: 46_441 }).is_near(2.761, 0.002)
}

// A shake that goes downward gives its bead a push, so these are all turned upward.
test "an opening shake doesn't start a bead on a line that's too gentle" (
  slips: Slips,
  wobble: Wobble,
) {
  upward = slips.map(slip => Slip { ..slip, degrees: slip.degrees % 180 })
  calm = steady(after_slips(upward, wobble, 0.3), Course { ..hall(), wobble })
  expect descents.descend(calm, 0.1) is :stalled(stall) and stall.after == 0
}

// Its slope is 0.05 after the shake, and 0.1 about 0.1 m further on.
test "no more is taken off than the shake, though the line soon gets steep enough" {
  calm = steady(drawn("M0 0l1e4 1e4q2e6 -1e5 10e6 -4e6"), Course { ..hall(), wobble: 500_000 })
  expect descents.descend(calm, 0.1) is :stalled(stall) and stall.after == 0
}

type Facets = Int where 20 <= it <= 1000

// Its slope is 0.05 at the start, and 0.1 after about 0.1 m.
test "the facets of a clean curve that sets off too gently aren't a shake" (facets: Facets) {
  path = List.filled_by(facets + 1, i => {
    t = F64(i) / F64(facets)
    "{40e5 * t + 60e5 * t * t} {-2e5 * t - 38e5 * t * t}"
  })

  calm = steady(drawn("M{path.join(" ")}"), Course { ..hall(), wobble: 500_000 })
  expect descents.descend(calm, 0.1) is :stalled(stall) and stall.after == 0
}

// How far across the course an obstacle is, which is well away from both ends.
type Along = Percent where 10 <= it <= 90

test "an opening shake is forgiven whatever the line skims or grazes" (
  along: Along,
  is_touched: Bool,
) {
  shaky = after_slips([Slip { degrees: 45, reach: 57 }], 50_000, 1.2)
  at = shaky.points.first_where(at => at.x >= along * 100_000) else panic("it gets that far")
  (x, y) = (F64(at.x) / 1e6, F64(at.y) / 1e6)
  post = if is_touched { box(x, y, x, y + 1.0) } else { box(x, y - 1.0, x, y - 1e-5) }
  course = Course { ..hall(), obstacles: [post] }
  expect checked_seconds(shaky, course) <= 1.05 * seconds(after_slips([], 0, 1.2), course.friction)
}

test "an opening shake is forgiven if it has no corner" {
  shake = each("Q1e4 0 2e4 -2e3", "Q0 1e4 1e4 8e3", "Q-1e4 1e4 1e4 6e3")
  clean = seconds(drawn("M0 0q6e6 -12e5 10e6 -4e6"), hall().friction)
  expect (checked_seconds(drawn("M0 0{shake}q6e6 -12e5 10e6 -4e6"), hall()) / clean).is_near(
    1.0,
    0.015,
  )
}

test "a bead sets off after a shake that fades into a tight bend" {
  shaky = drawn("M0 0Q-51640 19090 27730 3220Q1686030 -328430 10e6 -4e6")
  expect checked_seconds(shaky, Course { ..hall(), wobble: 500_000 }) < 3.4
}

test "after an opening shake, a bead gets as far as a real hill" {
  calm = steady(drawn("M0 0l1e4 1e4Q3e6 -6e5 4e6 -3e6L6e6 5e5L10e6 -4e6"), hall())
  expect descents.descend(calm, 0.1) is :stalled(stall) and stall.at.x > 4_000_000
}

test "an opening shake is forgiven on a line that goes on shaking" {
  var rng = random.new(each(1..=8)), commands = "M0 0l1e4 15e3"
  for i in 1..=600 {
    t = F64(i) / 600.0
    y = 15e3 * (1.0 - t) - 24e5 * t - 16e5 * t * t + 14e3 * (rng.float() - 0.5)
    commands.add("L{1e4 * (1.0 - t) + 12e6 * t - 2e6 * t * t} {y}")
  }

  expect (checked_seconds(drawn(commands), hall()) / 3.94).is_near(1.0, 0.03)
}

test "an opening shake stays if nothing else makes its line illegal" {
  course = Course { ..hall(), obstacles: [box(0.0, 0.02, 0.0, 1.0)] }
  _ = checked_seconds(drawn("M0 0V2e4L1e4 0Q6e6 -12e5 10e6 -4e6"), course)
}

test "a clean curve isn't moved, though a quicker one is within the wobble" {
  bow = track([(0.0, 0.0), (5.0, each(-2.5, -4.0)), (10.0, -4.0)], :smooth)
  expect steady(bow, Course { ..hall(), wobble: each(50_000, 500_000_000) }).points == bow.points
}

test "a hill that's larger than the wobble still stops the bead" {
  hill = track([(0.0, 0.0), (3.0, -3.0), (6.0, -0.3), (10.0, -4.0)], each(Lines.all))
  expect checked_seconds(hill, hall()) == F64.infinity()
}

test "a straight line stays straight" {
  line = steady(Hand.steady.draw(:ramp), Course { ..hall(), wobble: each(3, 50_000, 500_000_000) })
  expect line.points.all(at => (2 * at.x + 5 * at.y).abs() <= 5)
}

test "a shake that helps its bead is left in" {
  lucky = track([(0.0, 0.0), (0.0, -0.04), (10.0, -4.0)])
  draft = Draft.of(lucky, 0, hall())
  calmer = draft.smoothed(lucky, F64(hall().wobble))
  expect calmer.line != draft.line and calmer.thinned() is not none
  expect steady(lucky, hall()).points == lucky.points
}

test "nothing changes with no wobble, or for a track that's typed straight" {
  (wobble, is_ruled) = each((0, false), (50_000, true))
  entries = [Entry { name: "Ann", track: Hand.zigzag.draw(:dip), is_ruled }]
  expect steadied(Course { ..hall(), wobble, entries }).entries == entries
}

test "a tracing that just clears an obstacle is steadied, and stays legal" {
  course = Course { ..paper(0.1), obstacles: [disk(0.19, 0.016, 0.01)] }
  shaky = tracing(80, :smooth)
  expect obstacles.first_touched(shaky.points, course.obstacles) is none
  expect obstacles.first_touched(steady(shaky, paper(0.1)).points, course.obstacles) == 0
  expect (checked_seconds(shaky, course) / 0.303).is_near(1.0, 0.02)
}

type Shape = ball | grain | block | wall
data Skim { shape: Shape, along: Along, is_above: Bool, is_touched: Bool }
type Skims = List<Skim> where 1 <= it.size <= 3

// An obstacle that's moved up or down until it's a micrometer from touching the track, or from
// missing it.
fn Skim.obstacle(self, shaky: Track) -> obstacles.Obstacle {
  var apart = if @is_above { 400_000 } else { -400_000 }
  var touching =
    shaky.points.first_where(at => at.x >= 2510 * @along)?.y else panic("it gets that far")
  while (apart - touching).abs() > 1 {
    middle = (apart + touching) / 2
    if obstacles.first_touched(shaky.points, [@at(middle)]) is none {
      apart = middle
    } else {
      touching = middle
    }
  }

  @at(if @is_touched { touching } else { apart })
}

fn Skim.at(self, micrometers: Int) -> obstacles.Obstacle {
  (x, y) = (0.00251 * F64(@along), F64(micrometers) / 1e6)
  match @shape {
    :ball => disk(x, y, 0.01)
    :grain => disk(x, y, 0.002)
    :block => box(x - 0.01, y - 0.01, x + 0.01, y + 0.01)
    :wall => box(x, y - 0.01, x, y + 0.01)
  }
}

type Places = Int where 40 <= it <= 300

test "a tracing is steadied whatever it skims or grazes" (
  places: Places,
  lines: Lines,
  skims: Skims,
) {
  shaky = tracing(places, lines)
  course = Course { ..paper(0.1), obstacles: skims.map(skim => skim.obstacle(shaky)) }

  // Each obstacle may hold one shake in place.
  expect (checked_seconds(shaky, course) / 0.303).is_near(1.0, 0.02 * F64(skims.size))
}

test "a tracing is steadied around a piece that can't move by even a micrometer" {
  shaky = tracing(127, :straight)
  vise = [false, true].map(
    is_touched => Skim { shape: :grain, along: 11, is_above: true, is_touched }.obstacle(shaky)
  )
  expect (checked_seconds(shaky, Course { ..paper(0.1), obstacles: vise }) / 0.303).is_near(
    1.0,
    0.03,
  )
}

type Exponent = Int where 0 <= it <= 28

test "the rules hold on any course, with any wobble" (plan: samples.Plan, exponent: Exponent) {
  course = Course { ..plan.race().course, wobble: 1 << exponent }
  for entry in course.entries { _ = checked_seconds(entry.track, course) }
}

test "a clearance has no say in steadying" (plan: samples.Plan, exponent: Exponent) {
  course = Course { ..plan.race().course, wobble: 1 << exponent }
  expect steadied(Course { ..course, clearance: course.wobble }).entries == steadied(course).entries
}
