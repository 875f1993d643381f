// One bead of a race, as the picture sees it.
import unicode
import ./courses
import ./descents { Outcome }
import ./races { Race }
import ./standings
import ./tracks { Track }

pub type Role = challenger | legal | illegal

pub data Lane { name: Text, role: Role, rank: Int?, color: Text, track: Track, outcome: Outcome }

const palette: List<Text> = [
  "#d7263d", "#1d6fd1", "#12915a", "#e07b00", "#8e44c9", "#00929f",
  "#d1479b", "#7d8a00", "#8a5a2b", "#4b4fc4", "#b5480f", "#52708a",
]

// In the order of the printed results.
pub fn of(race: Race) -> List<Lane> {
  var lanes = List<Lane>()
  if race.challenger is some(own) {
    lanes.push(Lane {
      name: courses.challenger_name,
      role: :challenger,
      rank: none,
      color: "#16202c",
      track: own.track,
      outcome: :finished(own.time),
    })
  }

  for index, standing in standings.in_display_order(race.standings) {
    run = standing.run
    lanes.push(Lane {
      name: run.entry.name,
      role: if run.touched is none { :legal } else { :illegal },
      rank: standing.rank,
      color: palette[index % palette.size],
      track: run.entry.track,
      outcome: run.outcome,
    })
  }

  lanes
}

// What's written on the bead, since a class has more students than the palette has colors.
pub fn Lane.initials(self) -> Text {
  if @role is :challenger { "★" } else { unicode.first_graphemes(@name, 2) }
}
