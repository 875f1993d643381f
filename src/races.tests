// How the challenger does in whole races.
import ./courses { Entry }
import ./helpers { box, course_to, disk, gap, track }
import ./routes { Aim }
import ./steadying
import ./submissions { Submission }

const quick = Effort { adjustments: 300, seed: 1 }

test "the challenger matches an entry through a gap that's too narrow for its own search" {
  wall = [box(1.0, -1.999999, 3.0, 50.0), box(1.0, -50.0, 3.0, -2.000001)]
  needle = track([(0.0, 0.0), (0.5, -2.0), (3.5, -2.0), (4.0, -3.0)])
  course = Course {
    ..course_to(4.0, -3.0, 0.1, wall),
    entries: [Entry { name: "A", track: needle }],
  }

  race = hold(course, quick)
  some(own) = race.challenger else panic("the entry is legal")
  expect race.standings[0].run.legal_time() is some(time) and own.time < time
}

test "the challenger finds its own way when every entry is illegal" {
  ramp = Entry { name: "A", track: track([(0.0, 0.0), (4.0, -3.0)]) }
  race =
    hold(Course { ..course_to(4.0, -3.0, 0.1, [disk(2.0, -1.5, 1.0)]), entries: [ramp] }, quick)
  expect race.standings[0].rank is none and race.challenger is not none
}

test "there's no challenger if the finish is above the start" {
  expect hold(course_to(4.0, 1.0, 0.0), quick).challenger is none
}

test "the challenger starts from both of its own routes" {
  // On the second course, only the route that saves heat gets through.
  course = each(course_to(4.0, -3.0, 0.1), course_to(10.0, -4.0, 0.3, [disk(8.0, -3.1, 1.0)]))
  times = Aim.all.filter_map(aim => challengers.clear_time(try routes.find(course, aim), course))
  expect hold(course, Effort { adjustments: 0, seed: 1 }).challenger is some(own)
    and own.time == times.min()
}

test "nothing finishes when friction would take the whole drop" {
  (run, friction) = each((1.0, 0.03), (1.0, 0.08), (2.0, 0.03))
  expect hold(course_to(run, -run * friction, friction), quick).challenger is none
}

const usual = Effort { adjustments: 20_000, seed: 1 }
const lesson: [u8] = embed "../examples/lesson/course.json"

fn challenger_of(course: Course, effort: Effort = quick) -> Challenger {
  hold(course, effort).challenger else panic("there's a way through")
}

test "a clearance costs the lesson's challenger little time" {
  course = Course { ..courses.parse(lesson), clearance: 250_000 }
  own = challenger_of(course, usual)
  expect gap(own.track, course.obstacles) > 0.25 and 2_040_000 <= own.time <= 2_070_000
}

// A wall across the whole course, with one gap that's 0.5 m wide.
const gate = [box(4.0, -505.0, 5.0, -3.0), box(4.0, -2.5, 5.0, 495.0)]

test "the challenger still uses a gap that's wide enough" {
  own = challenger_of(Course { ..course_to(10.0, -4.0, 0.1, gate), clearance: 100_000 }, usual)
  expect gap(own.track, gate) > 0.1 and own.time <= 2_100_000
}

// An entry that goes through the gate at this height.
fn through_gate(y: F64) -> Entry {
  Entry { name: "A", track: track([(0.0, 0.0), (3.0, y), (6.0, y), (10.0, -4.0)]) }
}

test "the challenger keeps the clearance if it can beat an entry that doesn't" {
  entries = [through_gate(-2.99)]
  race = hold(Course { ..course_to(10.0, -4.0, 0.1, gate), clearance: 100_000, entries }, usual)
  some(own) = race.challenger else panic("the entry is legal")
  expect race.standings[0].run.legal_time() is some(time) and own.time < time
  expect gap(own.track, gate) > 0.1
}

// Its own routes go the other way round, where no track that keeps clear is as quick as the entry.
test "the challenger takes a wider line on an entry's route before it gives up any clearance" {
  in_the_way = [disk(6.44, -3.34, 0.65), box(5.36, -4.94, 5.54, -4.15)]
  skimming = track([(0.0, 0.0), (0.7, -1.32), (3.0, -2.88), (6.5, -4.23), (10.0, -4.0)], :smooth)
  entries = [Entry { name: "A", track: skimming }]
  race =
    hold(Course { ..course_to(10.0, -4.0, 0.05, in_the_way), clearance: 200_000, entries }, usual)
  some(own) = race.challenger else panic("the entry is legal")
  expect race.standings[0].run.legal_time() is some(time) and own.time < time
  expect gap(skimming, in_the_way) < 0.2 < gap(own.track, in_the_way)
}

test "it follows an entry through a gap that the clearance shuts, with what room it can keep" {
  (height, clearance, room) = each((-2.99, 300_000, 0.2), (-2.75, 1_000_000, 0.2499))
  entries = [through_gate(height)]
  race = hold(Course { ..course_to(10.0, -4.0, 0.1, gate), clearance, entries }, usual)
  some(own) = race.challenger else panic("the entry is legal")
  expect race.standings[0].run.legal_time() is some(time) and own.time <= time
  expect gap(own.track, gate) > room
}

test "a larger clearance still leaves a plain gap in the gate" {
  entries = [
    Entry { name: "A", track: track([(0.0, 0.0), (4.0, -2.998), (5.0, -2.998), (10.0, -4.0)]) },
  ]
  clearance = each(300_000, 500_000, 1_000_000, 2_000_000)
  own = challenger_of(Course { ..course_to(10.0, -4.0, 0.1, gate), clearance, entries }, usual)
  expect gap(own.track, gate) > 0.225
}

const ann: [u8] = embed "../examples/lesson/drawings/Ann.svg"

// She wins the lesson, and no track that's much over 0.47 m from the circle is as quick.
test "a larger clearance still leaves a plain gap against the lesson's Ann" {
  set_time_limit(120s)
  course = Course { ..courses.parse(lesson), clearance: each(500_000, 1_000_000, 2_000_000) }
  entered = submissions.entered(course, [Submission { file_name: "Ann.svg", source: ann }])
  own = challenger_of(steadying.steadied(entered), Effort { adjustments: 2000, seed: 1 })
  expect gap(own.track, course.obstacles) > 0.41
}

type Centimeters = Int where 5 <= it <= 100
type Exponent = Int where 1 <= it <= 15
type Excess = Int where 0 <= it <= 2_900_000

test "in any gate that the clearance shuts, the challenger keeps nearly all the room there is" (
  half_width: Centimeters,
  skimming: Exponent,
  excess: Excess,
) {
  room = F64(half_width) / 100.0
  walls = [box(4.0, -505.0, 5.0, -3.0 - room), box(4.0, -3.0 + room, 5.0, 495.0)]
  entries = [through_gate(-3.0 - room + F64(1 << skimming) / 1e6)]
  course = Course {
    ..course_to(10.0, -4.0, 0.1, walls),
    clearance: half_width * 10_000 + excess,
    entries,
  }

  // Its own routes need 6 mm to spare.
  expect gap(challenger_of(course).track, walls) > 0.95 * (room - 0.006)
}

type Radii = Int where 3 <= it <= 15

test "a clearance that can be kept is nearly kept when a larger one is asked for" (
  decimeters: Radii,
  skimming: Exponent,
  smaller: Centimeters,
  excess: Excess,
) {
  radius = F64(decimeters) / 10.0
  in_the_way = [disk(4.5, -2.5 - radius, radius), box(4.5, -505.0, 4.5, -3.0)]
  entries = [through_gate(-2.5 + F64(1 << skimming) / 1e6)]
  course = Course { ..course_to(10.0, -4.0, 0.1, in_the_way), clearance: smaller * 10_000, entries }
  kept = min(gap(challenger_of(course).track, in_the_way), F64(smaller) / 100.0)
  wary = challenger_of(Course { ..course, clearance: course.clearance + excess })
  expect gap(wary.track, in_the_way) > 0.85 * kept
}
