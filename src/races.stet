// A whole race: everything that the report and the picture show.
import ./courses { Course }
import ./standings { Standing }

pub data Race { course: Course, standings: List<Standing> }

pub fn hold(course: Course) -> Race {
  runs = course.entries.map(entry => standings.run_entry(entry, course))
  Race { course, standings: standings.ranked(runs) }
}
