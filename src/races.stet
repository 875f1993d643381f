// A whole race: everything that the report and the picture show.
import ./challengers { Challenger, Effort }
import ./courses { Course }
import ./descents
import ./obstacles
import ./routes { Aim }
import ./standings { Standing }
import ./tracks { Track }

pub data Race { course: Course, standings: List<Standing>, challenger: Challenger? }

pub fn hold(course: Course, effort: Effort) -> Race {
  claim identical(result.course, course)

  // Each entry gets the outcome of its own track, and is legal just if that avoids the obstacles.
  claim result.standings.size == course.entries.size
  claim every i, entry in course.entries {
    run = result.standings[i].run
    identical(run.entry, entry)
      and run.outcome == descents.descend(entry.track, course.friction)
      and (run.touched is none) == obstacles.avoids(entry.track.points, course.obstacles)
      and run.touched == obstacles.first_touched(entry.track.points, course.obstacles)
  }

  claim standings.ranks_legal_finishers(result.standings)
  claim standings.ranks_by_time(result.standings)
  claim standings.ranks_count_those_ahead(result.standings)

  // The challenger joins the start to the finish, avoids every obstacle and has its true time.
  claim if result.challenger is some(own) { challengers.is_legal_run(own.track, own.time, course) }

  // If any legal entry finishes, there's a challenger, and it's no slower.
  claim every standing in result.standings {
    if standing.run.touched is none and standing.run.outcome is :finished(time) {
      result.challenger is some(own) and own.time <= time
    }
  }

  runs = course.entries.map(entry => standings.run_entry(entry, course))
  var sketches: List<Track> = Aim.all.filter_map(aim => routes.find(course, aim))
  if standings.winner(runs) is some(best) { sketches.push(runs[best].entry.track) }
  challenger = challengers.best_from(sketches, course, effort)
  Race { course, standings: standings.ranked(runs), challenger }
}
