// Whole races for tests of what's printed and drawn: a few by hand, and any number generated.
import ./challengers { Effort }
import ./courses { Course, Entry }
import ./descents { Outcome }
import ./helpers { Percent, Small, box, course_to, disk, friction_of, point, track }
import ./layout { Span }
import ./obstacles
import ./races { Race }
import ./tracks { Lines, Track }

const quick = Effort { adjustments: 10, seed: 1 }

// Has every kind of result, and in a different order from the ranking.
pub fn mixed() -> Race {
  start = (0.0, 0.0)
  finish = (4.0, -3.0)
  entries = [
    Entry { name: "Cheat", track: track([start, (0.0, -3.0), finish]) },
    Entry { name: "Hill", track: track([start, (1.0, -1.0), (2.0, 1.0), finish]) },
    Entry { name: "Detour", track: track([start, (5.0, -2.0), finish]) },
    Entry { name: "Ramp", track: track([start, finish]) },
    Entry { name: "Flat", track: track([start, (4.0, 0.0), finish]) },
    Entry { name: "Wall", track: track([start, (-1.0, -1.0), (-2.0, 1.0), finish]) },
    Entry { name: "Twin", track: track([start, (2.0, -1.5), finish], :smooth) },
    Entry { name: "Shelf", track: track([start, (0.0, -0.3), (4.0, -0.3), finish]) },
  ]

  in_the_way = [disk(0.2, -3.1, 0.5), box(-2.2, 0.5, -1.5, 0.8)]
  races.hold(Course { ..course_to(4.0, -3.0, 0.1, in_the_way), entries }, quick)
}

pub type Kind = mixed | empty | nobody_finishes | one_creeps

pub fn Kind.race(self) -> Race {
  match self {
    :mixed => mixed()
    :empty => races.hold(course_to(1.0, 1.0, 0.0), quick)
    :nobody_finishes => alone([(0.0, 0.0), (1.0, -1.0), (3.0, 1.0)])
    :one_creeps => alone([(0.0, 0.0), (2.0, -0.001), (3.0, -2.0)])
  }
}

fn alone(path: [(F64, F64)]) -> Race {
  (x, y) = path[path.size - 1]
  entries = [Entry { name: "Ann", track: track(path) }]
  races.hold(Course { ..course_to(x, y, 0.0), entries }, quick)
}

type Extent = Int where 0 <= it <= 2
type Places = List<(Small, Small)> where it.size <= 4
type Entries = List<(Places, Lines)> where it.size <= 4
type Shape = circle(Small, Small, Extent) | rectangle(Small, Small, Extent, Extent)
type Shapes = List<Shape> where it.size <= 3

pub table Unit | meters: F64 {
  meter        | 1.0
  millimeter   | 0.001
  hectometer   | 100.0
}

// A course on a coarse grid, where ties, stalls and grazes are common. It starts at (-2.5, 3).
pub data Plan {
  finish: (Small, Small),
  grip: Percent,
  shapes: Shapes,
  entries: Entries,
  unit: Unit,
}

pub fn Plan.race(self) -> Race {
  unit = @unit.meters
  start = (-2.5 * unit, 3.0 * unit)
  finish = (F64(@finish.0) * unit, F64(@finish.1) * unit)
  in_the_way = @shapes.map(shape => match shape {
    :circle(x, y, radius) => disk(F64(x) * unit, F64(y) * unit, F64(radius) * unit)
    :rectangle(x, y, width, height) =>
      box(F64(x) * unit, F64(y) * unit, F64(x + width) * unit, F64(y + height) * unit)
  })

  var entries = List<Entry>()
  for index, (places, lines) in @entries {
    through = places.map(((x, y)) => (F64(x) * unit, F64(y) * unit))
    entries.push(Entry { name: "E{index}", track: track([start] + through + [finish], lines) })
  }

  course = Course {
    title: "Test",
    start: point(start.0, start.1),
    finish: point(finish.0, finish.1),
    friction: friction_of(@grip),
    obstacles: in_the_way,
    entries,
  }

  races.hold(course, quick)
}

// A bead that the results have to show.
pub data Racer { name: Text, role: Text, rank: Int?, track: Track, outcome: Outcome }

// The beads in the order that NOTES.md gives. This is worked out from the course alone, apart from
// the challenger's track, so that it shares no mistake with `standings` or `lanes`.
pub fn racers(race: Race) -> List<Racer> {
  course = race.course
  var finishers = List<(Int, Racer)>(), stalled = List<Racer>(), illegal = List<Racer>()
  for entry in course.entries {
    outcome = descents.descend(entry.track, course.friction)
    racer = Racer { name: entry.name, role: "legal", rank: none, track: entry.track, outcome }
    if obstacles.first_touched(entry.track.points, course.obstacles) is not none {
      illegal.push(Racer { ..racer, role: "illegal" })
    } else if outcome is :finished(time) {
      finishers.push(((time + 500) / 1000, racer))
    } else {
      stalled.push(racer)
    }
  }

  var leaders = List<Racer>()
  if race.challenger is some(own) {
    outcome = descents.descend(own.track, course.friction)
    leaders.push(Racer {
      name: "Challenger",
      role: "challenger",
      rank: none,
      track: own.track,
      outcome,
    })
  }

  for (time, racer) in finishers.sorted_by(finisher => finisher.0) {
    leaders.push(Racer { ..racer, rank: 1 + finishers.count(rival => rival.0 < time) })
  }

  leaders + stalled + illegal
}

// The part of the race that its picture has to show.
pub fn span(field: [Racer]) -> Span {
  winners = field.filter(racer => racer.rank == 1)
  winning_times = winners.filter_map(winner => winner.outcome.finishing_time())
  Span.covering(field.map(racer => racer.outcome), winning_times)
}
