// Below the course: a clock, and a row for each bead with its result and its energy bar.
import markup
import unicode
import ./animation { animate }
import ./beads { Bead, energy_of }
import ./films { Frame }
import ./lanes { Lane }
import ./layout { Span, inner_width, tenths }
import ./report

const rows_top = 98.0
const row_height = 30.0
const column_width = inner_width / 2.0 + 10.0
const name_left = 56.0
const gap_after_name = 6.0
const bar_width = 210.0

// Where the bars start if the names are short, which leaves room for two columns of rows.
const least_bar_left = 176.0

const max_name_columns = 30

// In pixels. Only a few rare symbols are wider.
const widest_char = 20.0

pub fn height(field: [Lane]) -> F64 { rows_top + F64(rows_down(field)) * row_height }

// Energy of height is measured from `floor`, which is below the start and no higher than any track.
pub fn draw(field: [Lane], floor: Int, span: Span) -> Html {
  var parts: List<Html> = [clock(span), legend()]
  (rows, bar_left) = (rows_down(field), clear_of_names(field))
  for index, lane in field {
    (x, y) = (F64(index / rows) * column_width, rows_top + F64(index % rows) * row_height)
    parts.push("<g transform='translate({x} {y})'>\n{row(lane, bar_left, floor)}</g>\n")
  }

  Html.join(parts)
}

fn rows_down(field: [Lane]) -> Size {
  if clear_of_names(field) > least_bar_left { field.size } else { field.size.ceil_div(2) }
}

// Where all the bars start.
fn clear_of_names(field: [Lane]) -> F64 {
  var left = least_bar_left
  for lane in field {
    left = max(left, name_left + room_for(label(lane)) + gap_after_name)
  }

  left
}

fn label(lane: Lane) -> Text {
  // XML shows these control characters as U+FFFD, so each takes a column.
  shown = unicode.split_where(lane.name, c => c < ' ' and not c.is_space()).join("\u{FFFD}")
  unicode.truncate(shown, max_name_columns)
}

// In pixels. The viewer chooses the font, so this errs on the wide side.
fn room_for(text: Str) -> F64 {
  room = text.char_list().sum(c => match c {
    'm' | 'w' => 15.0
    'a'..='z' | '0'..='9' | ' ' | '-' | '.' | '\'' => 9.0
    '\u{0}'..='~' => 15.0
    else => if unicode.char_width(c) == 0 { 0.0 } else { widest_char }
  })

  // The parts of a joined emoji add up to more than it takes.
  min(room, F64(max_name_columns) * widest_char)
}

// The race's own time, with a tick for each of the marks on the tracks.
fn clock(span: Span) -> Html {
  var ticks = List<Html>()
  labeled = span.marks() / 24 + 1
  for mark in 0..=span.marks() {
    seconds = F64(mark) * span.mark_interval
    x = tenths(inner_width * seconds / span.seconds)
    ticks.push("<path class='notch' d='M{x} 16v14'/>")
    if mark % labeled == 0 {
      ticks.push("<text class='tick time' x='{x}' y='43'>{layout.label(seconds)} s</text>\n")
    }
  }

  widths = List.filled_by(animation.intervals + 1, frame => {
    tenths(inner_width * F64(frame) / F64(animation.intervals))
  })

  """
    <rect y='16' width='{inner_width}' height='8' fill='#dde3ea'/>
    <rect y='16' width='{inner_width}' height='8' fill='#566270'>{animate(:width, widths)}</rect>
    {ticks}
    """
}

fn legend() -> Html {
  """
    <text class='note' y='78'>Where the energy is:</text>
    <rect class='height' x='176' y='66' width='14' height='14'/><text x='196' y='78'>height</text>
    <rect class='motion' x='256' y='66' width='14' height='14'/><text x='276' y='78'>motion</text>
    <rect class='heat' x='338' y='66' width='14' height='14'/><text x='358' y='78'>heat from friction</text>

    """
}

fn row(lane: Lane, bar_left: F64, floor: Int) -> Html {
  rank = lane.rank.map(place => "{place}") else ""

  // The result is faint until the bead gets there.
  strengths = lane.film.map(frame => if frame.phase is :descending { 0.25 } else { 1.0 })
  """
    <text class='rank' x='18' y='14'>{rank}</text>
    <g transform='translate(38 9)'>{lane.badge()}</g>
    <text x='{name_left}' y='14'>{label(lane)}<title>{lane.name}</title></text>
    <g transform='translate({bar_left} 0)'>{energy_bar(lane.film, floor)}</g>
    <text x='{bar_left + bar_width + 10.0}' y='14'>{verdict(lane)}{animate(:opacity, strengths)}</text>

    """
}

fn verdict(lane: Lane) -> Text {
  // A bead that stalled is shown no number at all.
  claim match lane.outcome {
    :finished(time) => result.starts_with(report.seconds(time))
    :stalled(_) => result == "stalls" or result == "stalls, illegal"
  }

  outcome = lane.outcome.finishing_time().map(time => report.seconds(time)) else "stalls"
  if lane.role is :illegal { "{outcome}, illegal" } else { outcome }
}

// Three bars from one edge, each over the last, so that the parts always add up to the whole.
fn energy_bar(film: [Frame], floor: Int) -> Html {
  unspent = film.map(frame => bar_share(frame.bead, frame.bead.motion, floor))
  heights = film.map(frame => bar_share(frame.bead, 0, floor))
  last = film.size - 1
  """
    <rect class='heat' width='{bar_width}' height='18'/>
    <rect class='motion' width='{unspent[last]}' height='18'>{animate(:width, unspent)}</rect>
    <rect class='height' width='{heights[last]}' height='18'>{animate(:width, heights)}</rect>
    """
}

// The width for the bead's energy of height, with `extra` on top.
fn bar_share(bead: Bead, extra: Int, floor: Int) -> F64 {
  energy = energy_of(bead.at.y - floor) + extra
  tenths(bar_width * F64(energy) / F64(energy_of(bead.release_height - floor)))
}
