// A whole race: everything that the report and the picture show.
import ./challengers { Challenger, Effort }
import ./courses { Course }
import ./descents
import ./obstacles
import ./standings { Standing }

pub data Race { course: Course, standings: List<Standing>, challenger: Challenger? }

pub fn hold(course: Course, effort: Effort) -> Race {
  claim identical(result.course, course)

  // Each entry gets the outcome of its own track, and is legal just if that avoids the obstacles.
  claim result.standings.size == course.entries.size
  claim every i, entry in course.entries {
    run = result.standings[i].run
    identical(run.entry, entry)
      and run.outcome == descents.descend(entry.track, course.friction)
      and (run.touched is none) == obstacles.avoids(entry.track.points, course.obstacles)
      and run.touched == obstacles.first_touched(entry.track.points, course.obstacles)
  }

  claim standings.ranks_legal_finishers(result.standings)
  claim standings.ranks_by_time(result.standings)
  claim standings.ranks_count_those_ahead(result.standings)

  // The challenger joins the start to the finish, avoids every obstacle and has its true time.
  claim if result.challenger is some(own) { challengers.is_legal_run(own.track, own.time, course) }

  // If any legal entry finishes, there's a challenger, and it's no slower.
  claim every standing in result.standings {
    if standing.run.touched is none and standing.run.outcome is :finished(time) {
      result.challenger is some(own) and own.time <= time
    }
  }

  // It only comes within the clearance, or any part of it, if a winner of the race does too.
  claim if result.challenger is some(own) {
    every distance in 0..=course.clearance {
      obstacles.keeps_clear(own.track.points, course.obstacles, distance)
        or any standing in result.standings {
          standing.rank == 1
            and not obstacles.keeps_clear(
              standing.run.entry.track.points, course.obstacles, distance,
            )
        }
    }
  }

  runs = course.entries.map(entry => standings.run_entry(entry, course))
  challenger = challengers.challenge(course, runs, effort)
  ranked = standings.ranked(runs)
  prove if standings.winner(runs) is some(best) {
    ranked[best].rank == 1 and identical(ranked[best].run, runs[best])
  }

  Race { course, standings: ranked, challenger }
}
