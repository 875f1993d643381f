// The whole SVG file.
import markup
import ./animation
import ./board
import ./lanes
import ./layout { Span, View, header_height, inner_width, margin, page_width }
import ./races { Race }
import ./scene

const race_style: Html = embed "race_style.html"

pub fn svg(race: Race) -> Text {
  course = race.course
  var outcomes = race.standings.map(standing => standing.run.outcome)
  if race.challenger is some(own) { outcomes.push(:finished(own.time)) }
  winners = race.standings.filter(standing => standing.rank == 1)
  span = Span.covering(outcomes, winners.filter_map(winner => winner.run.legal_time()))
  field = lanes.of(race, span)
  points = [course.start, course.finish] + field.flat_map(lane => lane.track.points)
  view = View.around(points)

  // The floor is below the start even if no track is, so that a bar is never of nothing.
  var floor = course.start.y - 1
  for point in points { floor = min(floor, point.y) }

  board_top = header_height + view.height
  height = board_top + board.height(field) + margin / 2.0
  page: Html = """
    <svg xmlns='http://www.w3.org/2000/svg' viewBox='0 0 {page_width} {height}'>
    <title>{course.title}</title>
    {race_style}{scene.style}
    <rect width='{page_width}' height='{height}' fill='#f3f5f8'/>
    <text class='title' x='{margin}' y='44'>{course.title}</text>
    <text class='note' x='{margin}' y='68'>{caption(race, span)}</text>
    <svg x='{margin}' y='{header_height}' width='{inner_width}' height='{view.height}'>
    <rect width='{inner_width}' height='{view.height}' fill='#fff'/>
    {scene.draw(course, field, view, span)}
    </svg>
    <g transform='translate({margin} {board_top})'>
    {board.draw(field, floor, span)}
    </g>
    </svg>

    """

  page.xml()
}

fn caption(race: Race, span: Span) -> Text {
  """
    Friction {layout.label(race.course.friction)}. Dots are {layout.label(span.mark_interval)} s apart, and hollow after a stall.
    A dashed track touches an obstacle.
    The clock's {span.seconds.to_fixed(2)} s take {animation.playing_seconds} s to play.
    """
}
