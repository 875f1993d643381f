// The results, in words.
import unicode
import ./challengers { Challenger }
import ./courses { Course }
import ./descents { Microseconds, Outcome }
import ./geometry { Point, micrometers_per_meter }
import ./obstacles
import ./races { Race }
import ./standings { Run }

pub fn text(race: Race) -> Text {
  var rows: List<List<Text>> = [["Rank", "Name", "Time", "Notes"]]
  rows.push(challenger_row(race.challenger, race.course))
  for standing in standings.in_display_order(race.standings) {
    run = standing.run
    rank = if standing.rank is some(place) { "{place}" } else { "-" }
    rows.push([rank, run.entry.name, time_or_dash(run.outcome), notes(run)])
  }

  unicode.format_table(rows, [:right, :left, :right])
}

fn challenger_row(challenger: Challenger?, course: Course) -> List<Text> {
  own = challenger else return ["", courses.challenger_name, "-", "found no track that finishes"]
  progress = if own.kept == 0 {
    "no adjustment helped"
  } else {
    "down from {seconds(own.first_time)} after {own.kept.with_noun("adjustment", "adjustments")}"
  }

  is_clear = obstacles.is_clear(own.track.points, course.obstacles, course.clearance)
  note = if is_clear { progress } else { "{progress}; inside the clearance, as the best entry is" }
  ["", courses.challenger_name, seconds(own.time), note]
}

pub fn seconds(time: Microseconds) -> Text {
  rounded = standings.milliseconds(time)
  "{rounded / 1000}.{(rounded % 1000).zero_pad(3)} s"
}

fn time_or_dash(outcome: Outcome) -> Text {
  claim if outcome is :finished(time) { result == seconds(time) } else { result == "-" }

  outcome.finishing_time().map(time => seconds(time)) else "-"
}

fn notes(run: Run) -> Text {
  var parts = List<Text>()
  if run.touched is some(index) { parts.push("illegal: touches obstacle {index + 1}") }
  if run.outcome is :stalled(stall) {
    ending = if stall.slides_back { "slides back" } else { "sticks" }
    parts.push(
      if stall.after == 0 {
        "never leaves the start"
      } else {
        "stalls at {place(stall.at)} after {seconds(stall.after)} and {ending}"
      }
    )
  }

  parts.join("; ")
}

fn place(point: Point) -> Text { "({meters(point.x)}, {meters(point.y)})" }

// Adding zero turns -0.00 into 0.00.
fn meters(micrometers: Int) -> Text {
  ((F64(micrometers) / F64(micrometers_per_meter)).round_to(2) + 0.0).to_fixed(2)
}

expect seconds(1_999_500) == "2.000 s"
expect seconds(42_499) == "0.042 s"
expect place(Point { x: -4_000, y: -1_256_000 }) == "(0.00, -1.26)"
