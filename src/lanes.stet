// One bead of a race, as the picture sees it.
import markup
import unicode
import ./animation
import ./courses
import ./descents { Outcome }
import ./films { Frame }
import ./layout { Span }
import ./races { Race }
import ./standings { Standing }
import ./tracks { Track }

pub type Role = challenger | legal | illegal

pub data Lane {
  name: Text,
  role: Role,
  rank: Int?,
  color: Text,
  track: Track,
  outcome: Outcome,
  film: List<Frame>,
}

const palette: List<Text> = [
  "#d7263d", "#1d6fd1", "#12915a", "#e07b00", "#8e44c9", "#00929f",
  "#d1479b", "#7d8a00", "#8a5a2b", "#4b4fc4", "#b5480f", "#52708a",
]

// Whether the lane is that entry's, with its result.
pub spec fn Lane.shows(self, standing: Standing) -> Bool {
  run = standing.run
  @name == run.entry.name
    and identical(@track, run.entry.track)
    and @outcome == run.outcome
    and @rank == standing.rank
    and @role == if run.touched is none { :legal } else { :illegal }
}

// In the order of the printed results.
pub fn of(race: Race, span: Span) -> List<Lane> {
  spec first_entry = if race.challenger is none { 0 } else { 1 }
  claim result.size == first_entry + race.standings.size
  claim every i, standing in standings.in_display_order(race.standings) {
    result[first_entry + i].shows(standing)
  }

  claim if race.challenger is some(own) {
    lane = result[0]
    lane.role is :challenger
      and lane.rank is none
      and identical(lane.track, own.track)
      and lane.outcome == :finished(own.time)
  }

  // Each bead is filmed on its own track, with the course's friction.
  claim every lane in result {
    lane.film == films.shoot(
      lane.track,
      race.course.friction,
      animation.interval(span),
      animation.intervals,
    )
  }

  var lanes = List<Lane>()
  if race.challenger is some(own) {
    lanes.push(Lane {
      name: courses.challenger_name,
      role: :challenger,
      rank: none,
      color: "#16202c",
      track: own.track,
      outcome: :finished(own.time),
      film: film(own.track, race, span),
    })
  }

  for index, standing in standings.in_display_order(race.standings) {
    run = standing.run
    lanes.push(Lane {
      name: run.entry.name,
      role: if run.touched is none { :legal } else { :illegal },
      rank: standing.rank,
      color: palette[index % palette.size],
      track: run.entry.track,
      outcome: run.outcome,
      film: film(run.entry.track, race, span),
    })
  }

  lanes
}

fn film(track: Track, race: Race, span: Span) -> List<Frame> {
  films.shoot(track, race.course.friction, animation.interval(span), animation.intervals)
}

// The bead, centered on (0, 0). It has initials, since a class outnumbers the palette.
pub fn Lane.badge(self) -> Html {
  initials = if @role is :challenger { "★" } else { unicode.first_graphemes(@name, 2) }
  """
    <g class='bead {@role.name}'><circle r='11' fill='{@color}'/><text y='4'>{initials}</text></g>
    """
}
