// The picture of the course: a grid, the obstacles, and the tracks with their marks and beads.
import markup
import ./animation { animate }
import ./courses { Course }
import ./films
import ./geometry { Point, Vector }
import ./lanes { Lane }
import ./layout { Span, View, inner_width, tenths }
import ./numbering { Patch }
import ./obstacles { Obstacle }

pub const style: Html = embed "style.html"

pub fn draw(course: Course, field: [Lane], view: View, span: Span) -> Html {
  // What the obstacles' numbers have to keep off. Beads only count where they end up.
  var taken = field.map(lane => Patch {
    center: view.pixel(lane.film[animation.intervals].bead.at.vector()),
    half_size: Vector { x: 12.0, y: 12.0 },
  })

  var parts: List<Html> = [backdrop(course, view, edit taken)]

  // The leaders are drawn last, so that they're on top.
  for lane in reverse field { parts.push(wire(lane, view)) }
  for lane in reverse field { parts.push(marks(lane, course, view, span)) }
  parts.push(posts(view.pixel(course.start.vector()), view.pixel(course.finish.vector())))
  parts.push(numbers(course, view, taken))
  for lane in reverse field { parts.push(bead(lane, view)) }
  Html.join(parts)
}

// Just the grid and the numbered obstacles, with room left for the posts.
pub fn draw_empty(course: Course, view: View) -> Html {
  var taken = List<Patch>()
  behind = backdrop(course, view, edit taken)
  Html.join([behind, numbers(course, view, taken)])
}

// The obstacles cover the grid's lines, but not its labels.
fn backdrop(course: Course, view: View, edit taken: List<Patch>) -> Html {
  (lines, labels) = grid(view, edit taken)
  Html.join(lines + course.obstacles.map(obstacle => shape(obstacle, view)) + labels)
}

// Returns the lines and their labels. A line isn't a `path`, which on a sheet could be taken for
// the student's stroke.
fn grid(view: View, edit taken: List<Patch>) -> (List<Html>, List<Html>) {
  step = layout.round_step(70.0 / view.pixels_per_micrometer)
  reach = Vector { x: inner_width, y: view.height } / (2.0 * view.pixels_per_micrometer)
  (low, high) = (view.center - reach, view.center + reach)

  var lines = List<Html>(), labels = List<Html>()
  for x in multiples(step, low.x, high.x) {
    at = view.pixel(Vector { x, y: 0.0 }).x
    if at > inner_width - 40.0 { continue }  // Its label would be cut off.
    lines.push("<line class='grid' x1='{at}' x2='{at}' y2='{view.height}'/>")
    labels.push(tick(x, Vector { x: at + 4.0, y: view.height - 6.0 }, edit taken))
  }

  for y in multiples(step, low.y, high.y) {
    at = view.pixel(Vector { x: 0.0, y }).y
    if at > view.height - 20.0 { continue }  // The other labels are there.
    lines.push("<line class='grid' y1='{at}' x2='{inner_width}' y2='{at}'/>")
    labels.push(tick(y, Vector { x: 5.0, y: at - 4.0 }, edit taken))
  }

  (lines, labels)
}

fn multiples(step: F64, low: F64, high: F64) -> List<F64> {
  var found = List<F64>(), count = (low / step).ceil()
  while count * step <= high {
    found.push(count * step)
    count += 1.0
  }

  found
}

// The label of a line of the grid. `at` is its lower left corner.
fn tick(micrometers: F64, at: Vector, edit taken: List<Patch>) -> Html {
  text = "{layout.label(micrometers / 1e6)} m"
  half_size = Vector { x: 3.5 * F64(text.size), y: 4.5 }
  taken.push(Patch { center: at + Vector { ..half_size, y: -half_size.y }, half_size })
  "<text class='tick' x='{at.x}' y='{at.y}'>{text}</text>\n"
}

fn shape(obstacle: Obstacle, view: View) -> Html {
  match obstacle {
    :circle(circle) => {
      (center, radius) = (view.pixel(circle.center.vector()), view.radius(circle.radius))
      "<circle class='obstacle' cx='{center.x}' cy='{center.y}' r='{radius}'/>\n"
    }
    :rectangle(box) => {
      (low, high) = (view.pixel(box.low.vector()), view.pixel(box.high.vector()))
      "<path class='obstacle' d='M{low.x} {low.y}H{high.x}V{high.y}H{low.x}Z'/>\n"
    }
  }
}

fn wire(lane: Lane, view: View) -> Html {
  var pixels = lane.track.points.map(point => view.pixel(point.vector()))
  pixels.dedup()
  points = pixels.map(pixel => "{pixel.x},{pixel.y}").join(" ")
  "<polyline class='wire {lane.role.name}' stroke='{lane.color}' points='{points}'/>\n"
}

// A dot where the bead is after each interval, which is hollow once the bead has slid back.
fn marks(lane: Lane, course: Course, view: View, span: Span) -> Html {
  var dots = List<Html>()
  for frame in films.shoot(lane.track, course.friction, span.mark_interval, span.marks())[1..] {
    fill = match frame.phase {
      :descending => lane.color
      :swinging => "#fff"
      :finished | :resting => break
    }

    at = view.pixel(frame.bead.at.vector())
    dots.push("<circle cx='{at.x}' cy='{at.y}' r='3' fill='{fill}'/>")
  }

  "<g class='marks {lane.role.name}' stroke='{lane.color}'>{dots}</g>\n"
}

// A viewer that can't animate shows the last frame.
fn bead(lane: Lane, view: View) -> Html {
  path = lane.film.map(frame => view.pixel(frame.bead.at.vector()))
  end = path[path.size - 1]
  """
    <svg x='{end.x}' y='{end.y}' overflow='visible'>{lane.badge()}
    {animate(:x, path.map(pixel => pixel.x))}
    {animate(:y, path.map(pixel => pixel.y))}
    </svg>

    """
}

// The obstacles' numbers, which also keep off the posts and their names.
fn numbers(course: Course, view: View, take taken: List<Patch>) -> Html {
  for point in [course.start, course.finish] {
    at = view.pixel(point.vector())
    taken.push(Patch { center: at, half_size: Vector { x: 15.0, y: 15.0 } })
    taken.push(Patch {
      center: Vector { ..at, y: at.y - 27.0 },
      half_size: Vector { x: 25.0, y: 7.0 },
    })
  }

  numbering.draw(course.obstacles, view, taken)
}

// The places are in pixels.
pub fn posts(start: Vector, finish: Vector) -> Html {
  """
    <circle id='start' class='post' cx='{start.x}' cy='{start.y}' r='14'/>
    <text class='place' x='{start.x}' y='{start.y - 22.0}'>Start</text>
    <circle id='finish' class='post' cx='{finish.x}' cy='{finish.y}' r='14'/>
    <text class='place' x='{finish.x}' y='{finish.y - 22.0}'>Finish</text>

    """
}
