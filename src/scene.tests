// These tests read the scene back from a whole picture, and compare it with the race.
import ./courses { Entry }
import ./helpers { box, course_to, disk, track }
import ./picture
import ./races { Race }
import ./samples { Kind, Plan, Racer }
import ./viewer { Element }
import ./standings

test "the scene shows each kind of race" { check_scene(each(Kind.all).race()) }

test "the scene shows any race" (plan: Plan) { check_scene(plan.race()) }

test "a bead's marks are solid until it stalls, and hollow as it slides back" {
  // It stalls after 4 / sqrt(g), or 1.28 s. The picture covers 2.87 s, with a mark every 0.5 s.
  shown = viewer.open(picture.svg(Kind.nobody_finishes.race())).scene()
  fills = shown.of_class("marks")[0].children.map(dot => dot.get("fill"))
  expect fills == ["#d7263d", "#d7263d", "#fff", "#fff", "#fff"]
}

test "just the tracks that touch an obstacle are dashed" {
  page = viewer.open(picture.svg(samples.mixed()))
  lines = page.scene().named("polyline").reversed()
  expect lines.map(line => line.get("class").replace("wire ", "")).join(" ")
    == "challenger legal legal legal legal legal legal illegal illegal"
  expect page.named("style")[0].text.lines().filter(rule => rule.contains("dasharray"))
    == [".wire.illegal \{ stroke-dasharray: 6 5 }"]
}

test "the grid covers the view" {
  // The tracks run from (-2, -3) to (5, 1), at 117 pixels to a meter.
  shown = viewer.open(picture.svg(Race { ..samples.mixed(), challenger: none })).scene()
  expect shown.of_class("tick").map(label => label.text.replace(" m", "")).join(" ")
    == "-2 -1 0 1 2 3 4 5 -3 -2 -1 0 1"
}

test "obstacles along the view's edges don't hide the grid's labels" {
  check_labels_on_top(scene_with([box(-9.0, -9.0, 20.0, -4.9), disk(-3.0, -2.0, 2.9)]))
}

fn check_labels_on_top(shown: Element) {
  first = shown.children.find_where(item => item.get("class") == "tick") else panic("it has labels")
  expect shown.children[first..].all(item => item.get("class") != "obstacle")
}

// Pixels are rounded to tenths.
const rounding = 0.051

// Where places belong in the scene. It's worked out here, so that it doesn't rely on `View`.
data Ruler { origin: Vector, scale: F64 }

// The tracks are centered, and fill 948 pixels across or 468 down.
fn ruler_for(points: [Point], shown: Element) -> Ruler {
  (xs, ys) = (points.map(point => point.x).sorted(), points.map(point => point.y).sorted())
  last = points.size - 1
  scale = min(948.0 / F64(xs[last] - xs[0]), 468.0 / F64(ys[last] - ys[0]))
  x = (shown.number("width") - F64(xs[0] + xs[last]) * scale) / 2.0
  y = (shown.number("height") + F64(ys[0] + ys[last]) * scale) / 2.0
  Ruler { origin: Vector { x, y }, scale }
}

fn Ruler.across(self, x: F64) -> F64 { @origin.x + x * @scale }

fn Ruler.down(self, y: F64) -> F64 { @origin.y - y * @scale }

fn Ruler.puts(self, point: Point, x: F64, y: F64) -> Bool {
  x.is_near(@across(F64(point.x)), rounding) and y.is_near(@down(F64(point.y)), rounding)
}

fn Ruler.centers(self, circle: Element, point: Point) -> Bool {
  @puts(point, circle.number("cx"), circle.number("cy"))
}

fn check_scene(race: Race) {
  course = race.course
  page = viewer.open(picture.svg(race))
  shown = page.scene()
  field = samples.racers(race)
  span = samples.span(field)
  points = [course.start, course.finish] + field.flat_map(racer => racer.track.points)
  ruler = ruler_for(points, shown)
  check_grid(shown, ruler)
  check_labels_on_top(shown)
  check_course(shown, course, ruler)
  check_numbers(shown)

  // The leaders are drawn last.
  (wires, trails) = (shown.of_class("wire").reversed(), shown.of_class("marks").reversed())
  movers = shown.named("svg").reversed()
  badges = page.board().named("g").map(row => row.named("g")[0].children[0])
  expect wires.size == field.size and trails.size == field.size and movers.size == field.size
  expect Set.of(wires.map(line => line.get("stroke"))).size == field.size
  for i, racer in field {
    check_wire(wires[i], racer, ruler, shown)
    check_marks(trails[i], racer, course, ruler, span)
    check_bead(movers[i], racer, course, ruler, span)

    // One color and badge tie a track to its marks, its bead and its row of the board.
    color = wires[i].get("stroke")
    expect trails[i].get("stroke") == color and badges[i].children[0].get("fill") == color
    expect movers[i].children[0] == badges[i] and badges[i].get("class") == "bead {racer.role}"
    expect badges[i].children[1].text
      == if racer.role == "challenger" { "★" } else { racer.name[..2] }
  }
}

// Each line of the grid is where its label says, and the label is in view.
fn check_grid(shown: Element, ruler: Ruler) {
  (lines, labels) = (shown.of_class("grid"), shown.of_class("tick"))
  expect lines.size == labels.size
  expect ["x1", "y1"].all(axis => lines.any(line => line.get(axis) != ""))
  for i, line in lines {
    expect labels[i].number("x") < shown.number("width")
      and labels[i].number("y") < shown.number("height")
    place = viewer.number(labels[i].text.trim_suffix(" m")) * 1e6
    (x, y) = (line.number("x2"), line.number("y2"))
    if line.get("x1") == line.get("x2") {
      expect x.is_near(ruler.across(place), rounding) and labels[i].number("x").is_near(x, 5.0)
    } else {
      expect line.number("y1") == y
      expect y.is_near(ruler.down(place), rounding) and labels[i].number("y").is_near(y, 5.0)
    }
  }
}

fn check_course(shown: Element, course: Course, ruler: Ruler) {
  [start, finish] = shown.of_class("post") else panic("there are two posts")
  expect ruler.centers(start, course.start) and ruler.centers(finish, course.finish)
  expect shown.of_class("place").map(label => label.text) == ["Start", "Finish"]
  for i, label in shown.of_class("place") {
    expect ruler.puts([course.start, course.finish][i], label.number("x"), label.number("y") + 22.0)
  }

  shapes = shown.of_class("obstacle")
  expect shapes.size == course.obstacles.size
  for i, obstacle in course.obstacles {
    match obstacle {
      :circle(circle) => {
        expect shapes[i].name == "circle" and ruler.centers(shapes[i], circle.center)
        expect shapes[i].number("r").is_near(max(F64(circle.radius) * ruler.scale, 0.5), rounding)
      }
      :rectangle(box) => {
        [left, bottom, right, top, _] = shapes[i].numbers("d") else panic("it has four sides")
        expect shapes[i].get("d") == "M{left} {bottom}H{right}V{top}H{left}Z"
        expect ruler.puts(box.low, left, bottom) and ruler.puts(box.high, right, top)
      }
    }
  }
}

// The line has all of the track's points, in order and in view, and no others. Neighbors may share
// a pixel.
fn check_wire(line: Element, racer: Racer, ruler: Ruler, shown: Element) {
  expect line.get("class") == "wire {racer.role}"
  (width, height) = (shown.number("width"), shown.number("height"))
  drawn = line.numbers("points")
  var at = 0
  for point in racer.track.points {
    if at + 2 < drawn.size and ruler.puts(point, drawn[at + 2], drawn[at + 3]) { at += 2 }
    expect ruler.puts(point, drawn[at], drawn[at + 1])
    expect 0.0 < drawn[at] < width and 0.0 < drawn[at + 1] < height
  }

  expect at + 2 == drawn.size
}

// There's a dot for each interval at which the bead is still under way.
fn check_marks(trail: Element, racer: Racer, course: Course, ruler: Ruler, span: Span) {
  expect trail.get("class") == "marks {racer.role}"
  film = films.shoot(racer.track, course.friction, span.mark_interval, span.marks())
  expect trail.children.size == film[1..].count(frame => frame.phase is :descending | :swinging)
  for i, dot in trail.children {
    expect ruler.centers(dot, film[i + 1].bead.at)

    now = F64(i + 1) * span.mark_interval * 1e6
    is_hollow = racer.outcome is :stalled(stall) and now > F64(stall.after)
    expect dot.get("fill") == if is_hollow { "#fff" } else { trail.get("stroke") }
  }
}

fn check_bead(mover: Element, racer: Racer, course: Course, ruler: Ruler, span: Span) {
  (xs, ys) = (mover.frames("x"), mover.frames("y"))
  for i, frame in films.shoot(racer.track, course.friction, span.seconds / 250.0, 250) {
    expect ruler.puts(frame.bead.at, xs[i], ys[i])
  }

  expect ruler.puts(course.start, xs[0], ys[0])
  expect mover.number("x") == xs[250] and mover.number("y") == ys[250]
  expect mover.get("overflow") == "visible"
}

// A box in the scene, in pixels.
data Ink { left: F64, top: F64, right: F64, bottom: F64 }

fn Ink.around(x: F64, y: F64, across: F64, down: F64) -> Ink {
  Ink { left: x - across, top: y - down, right: x + across, bottom: y + down }
}

// The distance between the nearest points of two boxes.
fn Ink.gap(self, other: Ink) -> F64 {
  across = max(max(@left - other.right, other.left - @right), 0.0)
  across.hypot(max(max(@top - other.bottom, other.top - @bottom), 0.0))
}

fn gap_to_obstacle(ink: Ink, shape: Element) -> F64 {
  if shape.name == "circle" {
    center = Ink.around(shape.number("cx"), shape.number("cy"), 0.0, 0.0)
    return max(ink.gap(center) - shape.number("r"), 0.0)
  }

  [left, bottom, right, top, _] = shape.numbers("d") else panic("it has four sides")
  ink.gap(Ink { left, top, right, bottom })
}

// The box of a line of text, or of a post or a bead where it ends up. Other things have none.
fn ink_of(item: Element) -> Ink? {
  if item.name == "svg" {
    return Ink.around(item.number("x"), item.number("y"), 11.0, 11.0)
  }

  if item.get("class") == "post" {
    return Ink.around(item.number("cx"), item.number("cy"), 14.0, 14.0)
  }

  if item.name != "text" { return none }
  (x, y, letters) = (item.number("x"), item.number("y"), F64(item.text.size))
  if item.get("class") == "tick" {
    return Ink { left: x, top: y - 8.0, right: x + 6.0 * letters, bottom: y }
  }

  Ink.around(x, y - 5.0, 4.0 * letters, 5.0)
}

// Each obstacle that's in view has its number there too, on it or beside it, with nothing in the
// way.
fn check_numbers(shown: Element) {
  whole = Ink { left: 0.0, top: 0.0, right: shown.number("width"), bottom: shown.number("height") }
  for i, shape in shown.of_class("obstacle") {
    // One that's out of view has none, unless it's so near that its edge may show.
    outside = gap_to_obstacle(whole, shape)
    if outside > 1.0 {
      expect shown.of_class("number").all(label => label.text != "{i + 1}")
    }

    if outside > 0.0 { continue }
    at = shown.children.find_where(item => item.get("class") == "number" and item.text == "{i + 1}")
      else panic("it has a number")
    ink = ink_of(shown.children[at]) else panic("it's text")
    expect ink.left >= 0.0
      and ink.top >= 0.0
      and ink.right <= whole.right
      and ink.bottom <= whole.bottom
    expect gap_to_obstacle(ink, shape) <= 32.0
    for j, item in shown.children {
      if j != at and ink_of(item) is some(other) { expect ink.gap(other) > 0.0 }
      if j > at {
        expect not item.get("class").words().any(class => class is "obstacle" | "wire" | "marks")
      }
    }
  }
}

// The view is from x = -0.46 to 9.94 and from y = -5.14 to 0.46, at 100 pixels to a meter. A bead
// sticks in the dip at (4, -1).
fn scene_with(in_the_way: [Obstacle]) -> Element {
  dip = Entry { name: "Ann", track: track([(0.0, 0.0), (4.0, -1.0), (5.0, 0.0), (9.48, -4.68)]) }
  course = Course { ..course_to(9.48, -4.68, 0.2, in_the_way), entries: [dip] }
  ranked = standings.ranked([standings.run_entry(dip, course)])
  viewer.open(picture.svg(Race { course, standings: ranked, challenger: none })).scene()
}

// Where a number could be lost.
table Spot    | x: F64 | y: F64 {
  middle      | 6.0    | -2.0
  start       | 0.0    | 0.0
  finish      | 9.48   | -4.68
  dip         | 4.0    | -1.0
  left_edge   | -0.46  | -2.0
  right_edge  | 9.94   | -2.0
  top_edge    | 5.0    | 0.46
  bottom_edge | 5.0    | -5.14
  corner      | 9.94   | 0.46
}

type Nudge = Int where -12 <= it <= 12
type Way = Int where -1 <= it <= 1
type Bulk = Int where -3 <= it <= 2

// An obstacle that's centered near a spot, or that reaches it from one side.
data Block { spot: Spot, nudge: (Nudge, Nudge), side: (Way, Way), bulk: Bulk, is_round: Bool }
type Blocks = List<Block> where it.size <= 4

fn Block.obstacle(self) -> Obstacle {
  size = 4.0 * 10.0.powi(@bulk)
  reach = if @is_round and @side.0 * @side.1 != 0 { size / 2.0.sqrt() } else { size }
  x = @spot.x + F64(@nudge.0) / 100.0 + F64(@side.0) * reach
  y = @spot.y + F64(@nudge.1) / 100.0 + F64(@side.1) * reach
  if @is_round { disk(x, y, size) } else { box(x - size, y - size, x + size, y + size) }
}

test "any obstacle that's in view has a number that can be read" (blocks: Blocks) {
  check_numbers(scene_with(blocks.map(block => block.obstacle())))
}

fn number_places(in_the_way: [Obstacle]) -> List<(F64, F64)> {
  scene_with(in_the_way)
    .of_class("number")
    .map(label => (label.number("x"), label.number("y") - 5.0))
}

test "with nothing in the way, a number is at its obstacle's center" (
  nudge: (Nudge, Nudge),
  bulk: Bulk,
) {
  (x, y, size) = (6.0 + F64(nudge.0) / 10.0, -2.5 + F64(nudge.1) / 10.0, 2.0.powi(bulk - 2))
  [(across, down)] = number_places([
    each(disk(x, y, size), box(x - size, y - size, x + size, y + size)),
  ]) else panic("it's in view")

  // A rectangle's corners are rounded, and then so is their middle.
  expect across.is_near(46.0 + 100.0 * x, 2.0 * rounding)
    and down.is_near(46.0 - 100.0 * y, 2.0 * rounding)
}

test "a number is on a part of its obstacle that shows" {
  // A meter of the first is in view, and 30 cm of the second.
  expect number_places([disk(5.0, -25.14, 21.0), box(9.64, -3.0, 50.0, -1.0)])
    == [(546.0, 510.0), (1025.0, 246.0)]

  // The second covers all but the outer half of the first.
  [(x, y), inner] =
    number_places([disk(6.0, -3.0, 1.0), disk(6.0, -3.0, 0.5)]) else panic("both are in view")
  expect inner == (646.0, 346.0) and 50.0 < (x - 646.0).hypot(y - 346.0) < 100.0
}

test "two huge circles at a corner of the view each have a number" {
  check_numbers(scene_with([disk(9.95, 0.47, 40.0), disk(9.95, 0.47, 400.0)]))
}
