import ./courses { Entry }
import ./helpers { box, course_to, disk, track }

const quick = Effort { adjustments: 300, seed: 1 }

test "the challenger matches an entry through a gap that's too narrow for its own search" {
  wall = [box(1.0, -1.999999, 3.0, 50.0), box(1.0, -50.0, 3.0, -2.000001)]
  needle = track([(0.0, 0.0), (0.5, -2.0), (3.5, -2.0), (4.0, -3.0)])
  course = Course {
    ..course_to(4.0, -3.0, 0.1, wall),
    entries: [Entry { name: "A", track: needle }],
  }

  race = hold(course, quick)
  some(own) = race.challenger else panic("the entry is legal")
  expect race.standings[0].run.legal_time() is some(time) and own.time < time
}

test "the challenger finds its own way when every entry is illegal" {
  ramp = Entry { name: "A", track: track([(0.0, 0.0), (4.0, -3.0)]) }
  race =
    hold(Course { ..course_to(4.0, -3.0, 0.1, [disk(2.0, -1.5, 1.0)]), entries: [ramp] }, quick)
  expect race.standings[0].rank is none and race.challenger is not none
}

test "there's no challenger if the finish is above the start" {
  expect hold(course_to(4.0, 1.0, 0.0), quick).challenger is none
}

test "the challenger starts from both of its own routes" {
  // On the second course, only the route that saves heat gets through.
  course = each(course_to(4.0, -3.0, 0.1), course_to(10.0, -4.0, 0.3, [disk(8.0, -3.1, 1.0)]))
  times = Aim.all.filter_map(aim => challengers.legal_time(try routes.find(course, aim), course))
  expect hold(course, Effort { adjustments: 0, seed: 1 }).challenger is some(own)
    and own.time == times.min()
}

test "nothing finishes when friction would take the whole drop" {
  (run, friction) = each((1.0, 0.03), (1.0, 0.08), (2.0, 0.03))
  expect hold(course_to(run, -run * friction, friction), quick).challenger is none
}
