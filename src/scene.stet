// The drawing of the course: a grid, the obstacles, and the tracks with their marks and beads.
import markup
import ./animation { animate }
import ./courses { Course }
import ./films
import ./geometry { Point, Vector }
import ./lanes { Lane }
import ./layout { Span, View, inner_width, tenths }
import ./obstacles { Obstacle }

pub fn draw(course: Course, field: [Lane], view: View, span: Span) -> Html {
  var parts: List<Html> = [grid(view)]
  for index, obstacle in course.obstacles { parts.push(shape(obstacle, index + 1, view)) }

  // The leaders are drawn last, so that they're on top.
  for lane in reverse field { parts.push(wire(lane, view)) }
  for lane in reverse field { parts.push(marks(lane, course, view, span)) }
  parts.push(post(course.start, "Start", view))
  parts.push(post(course.finish, "Finish", view))
  for lane in reverse field { parts.push(bead(lane, view)) }
  Html.join(parts)
}

fn grid(view: View) -> Html {
  step = layout.round_step(70.0 / view.pixels_per_micrometer)
  reach = Vector { x: inner_width, y: view.height } / (2.0 * view.pixels_per_micrometer)
  (low, high) = (view.center - reach, view.center + reach)

  var lines = List<Html>()
  for x in multiples(step, low.x, high.x) {
    at = view.pixel(Vector { x, y: 0.0 }).x
    if at > inner_width - 40.0 { continue }  // Its label would be cut off.
    lines.push("<path class='grid' d='M{at} 0V{view.height}'/>")
    lines.push("<text class='tick' x='{at + 4.0}' y='{view.height - 6.0}'>{meters(x)}</text>\n")
  }

  for y in multiples(step, low.y, high.y) {
    at = view.pixel(Vector { x: 0.0, y }).y
    if at > view.height - 20.0 { continue }  // The other labels are there.
    lines.push("<path class='grid' d='M0 {at}H{inner_width}'/>")
    lines.push("<text class='tick' x='5' y='{at - 4.0}'>{meters(y)}</text>\n")
  }

  Html.join(lines)
}

fn multiples(step: F64, low: F64, high: F64) -> List<F64> {
  var found = List<F64>(), count = (low / step).ceil()
  while count * step <= high {
    found.push(count * step)
    count += 1.0
  }

  found
}

fn meters(micrometers: F64) -> Text { "{layout.label(micrometers / 1e6)} m" }

fn shape(obstacle: Obstacle, number: Int, view: View) -> Html {
  match obstacle {
    :circle(circle) => {
      center = view.pixel(circle.center.vector())
      radius = max(tenths(F64(circle.radius) * view.pixels_per_micrometer), 0.5)
      """
        <circle class='obstacle' cx='{center.x}' cy='{center.y}' r='{radius}'/>
        <text class='number' x='{center.x}' y='{center.y + 5.0}'>{number}</text>

        """
    }
    :rectangle(box) => {
      (low, high) = (view.pixel(box.low.vector()), view.pixel(box.high.vector()))

      // A wall may run far out of the view, so its number goes in the middle of the part that
      // shows.
      center = Vector {
        x: tenths((max(low.x, 0.0) + min(high.x, inner_width)) / 2.0),
        y: tenths((max(high.y, 0.0) + min(low.y, view.height)) / 2.0),
      }

      """
        <path class='obstacle' d='M{low.x} {low.y}H{high.x}V{high.y}H{low.x}Z'/>
        <text class='number' x='{center.x}' y='{center.y + 5.0}'>{number}</text>

        """
    }
  }
}

fn wire(lane: Lane, view: View) -> Html {
  var pixels = lane.track.points.map(point => view.pixel(point.vector()))
  pixels.dedup()
  points = pixels.map(pixel => "{pixel.x},{pixel.y}").join(" ")
  "<polyline class='wire {lane.role.name}' stroke='{lane.color}' points='{points}'/>\n"
}

// A dot where the bead is after each interval, which is hollow once the bead has slid back.
fn marks(lane: Lane, course: Course, view: View, span: Span) -> Html {
  var dots = List<Html>()
  for frame in films.shoot(lane.track, course.friction, span.mark_interval, span.marks())[1..] {
    fill = match frame.phase {
      :descending => lane.color
      :swinging => "#fff"
      :finished | :resting => break
    }

    at = view.pixel(frame.bead.at.vector())
    dots.push("<circle cx='{at.x}' cy='{at.y}' r='3' fill='{fill}'/>")
  }

  "<g class='marks {lane.role.name}' stroke='{lane.color}'>{dots}</g>\n"
}

// A viewer that can't animate shows the last frame.
fn bead(lane: Lane, view: View) -> Html {
  path = lane.film.map(frame => view.pixel(frame.bead.at.vector()))
  end = path[path.size - 1]
  """
    <svg x='{end.x}' y='{end.y}' overflow='visible'>{lane.badge()}
    {animate(:x, path.map(pixel => pixel.x))}
    {animate(:y, path.map(pixel => pixel.y))}
    </svg>

    """
}

fn post(point: Point, name: Str, view: View) -> Html {
  at = view.pixel(point.vector())
  """
    <circle class='post' cx='{at.x}' cy='{at.y}' r='14'/>
    <text class='place' x='{at.x}' y='{at.y - 22.0}'>{name}</text>

    """
}
