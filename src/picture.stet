// The whole SVG file.
import markup
import ./lanes
import ./layout { Span, View, inner_width, margin, page_width }
import ./races { Race }
import ./scene

const style: Html = embed "style.html"
const header_height = 84.0

pub fn svg(race: Race) -> Text {
  course = race.course
  field = lanes.of(race)
  view = View.around([course.start, course.finish] + field.flat_map(lane => lane.track.points))
  span = Span.covering(field.map(lane => lane.outcome))
  height = header_height + view.height + margin
  page: Html = """
    <svg xmlns='http://www.w3.org/2000/svg' viewBox='0 0 {page_width} {height}'>
    <title>{course.title}</title>
    {style}
    <rect width='{page_width}' height='{height}' fill='#f3f5f8'/>
    <text class='title' x='{margin}' y='44'>{course.title}</text>
    <text class='note' x='{margin}' y='68'>{caption(race, span)}</text>
    <svg x='{margin}' y='{header_height}' width='{inner_width}' height='{view.height}'>
    <rect width='{inner_width}' height='{view.height}' fill='#fff'/>
    {scene.draw(course, field, view, span)}
    </svg>
    </svg>

    """

  page.xml()
}

fn caption(race: Race, span: Span) -> Text {
  """
    Friction {layout.label(race.course.friction)}. Dots are {layout.label(span.mark_interval)} s apart, and hollow after a stall.
    A dashed track touches an obstacle.
    """
}
