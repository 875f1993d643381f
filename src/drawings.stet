// Finds the student's line in an SVG file.
import scan
import html/css_syntax
import ./figures
import ./geometry { Point, Vector }
import ./strokes { Stroke }
import ./tags { Tag }
import ./tracings
import ./tracks { Track }
import ./transforms { Transform, rotation, scaling, translation }

pub data BadDrawing { reason: Text }

pub fn track(source: [u8], start: Point, finish: Point) -> Track {
  drawing = read(source)
  onto_course = drawing.placement(start, finish)
  for stroke in reverse drawing.strokes {
    line = tracings.oriented(transformed(stroke, onto_course), start, finish) else continue
    return tracings.track(line, start, finish)
      else fail BadDrawing { reason: "its line leaves the range of places, -500 to 500 meters" }
  }

  fail BadDrawing {
    reason: "it has no line with one end near the start and the other near the finish",
  }
}

// What matters in the file, after its transforms. The circles' centers are listed by id.
data Drawing { centers: Map<Text, Vector>, strokes: List<Stroke> }

// Turns y upward, and puts the two circles on the course's ends.
fn Drawing.placement(self, start: Point, finish: Point) -> Transform {
  (from, to) = (@center("start"), @center("finish"))
  if from == to {
    fail BadDrawing { reason: "its two circles are in the same place" }
  }

  upright = scaling(1.0, -1.0).after(translation(-from.x, -from.y))
  (drawn, real) = (upright.apply(to), start.offset_to(finish))
  scale = real.length() / drawn.length()
  translation(F64(start.x), F64(start.y))
    .after(rotation(drawn.angle_to(real)))
    .after(scaling(scale, scale))
    .after(upright)
}

fn Drawing.center(self, id: Str) -> Vector {
  @centers.get(id) else fail BadDrawing { reason: "it has no circle with the id \"{id}\"" }
}

fn transformed(stroke: Stroke, transform: Transform) -> Stroke {
  stroke.map(curve => curve.transformed(transform))
}

// Some editors save styles as entities. These attributes can hide a stroke, so a drawing is refused
// if an entity in one can't be read. One in any other attribute is left as it's written.
const hiding_attributes: List<Text> = ["style", "display"]

fn read(source: [u8]) -> Drawing {
  elements = tags.read(source, expanded: hiding_attributes) catch e {
    fail malformed("line {e.line}", e.message)
  }

  // Some programs give every element a prefix, as in `svg:path`.
  if elements[0].name.split(':').last() != "svg" { fail malformed("its first tag", "expected svg") }
  prefix = elements[0].name.trim_suffix("svg")

  var drawing = Drawing { centers: Map(), strokes: [] }, contexts = List<Context>()
  for tag in elements {
    kind = tag.name.trim_prefix(prefix)
    outer = if tag.parent is some(parent) { contexts[parent] } else { Context {} }
    context = outer.inside(kind, tag)
    contexts.push(context)
    drawing.add(kind, tag, context) catch scan.ParseError(e) {
      fail malformed("a {tag.name}", e.message)
    }
  }

  drawing
}

// What holds for an element and all that's inside it.
data Context {
  // It's none if a transform can't be read, which only matters for a stroke or one of the circles.
  to_page: Transform? = Transform {},
  is_hidden: Bool = false,
}

fn Context.inside(self, kind: Str, tag: Tag) -> Context {
  Context { to_page: frame_of(tag, @to_page), is_hidden: @is_hidden or hides(kind, tag) }
}

// Takes an element's places to the page.
fn frame_of(tag: Tag, outer: Transform?) -> Transform? {
  own = transforms.parse(tag.get("transform")) catch _ { return none }
  (try outer).after(own)
}

// Whether an element hides itself and all that's inside it.
fn hides(kind: Str, tag: Tag) -> Bool {
  if kind == "defs" or is_keyword(tag.get("display"), "none") { return true }
  style = css_syntax.strip_comments(tag.get("style"))
  css_syntax.split_outside(style, ";").any(declaration => {
    (property, some(value)) = declaration.cut(':') else return false

    // The value may be followed by `!important`.
    is_keyword(property, "display") and is_keyword(value.cut('!').0, "none")
  })
}

fn is_keyword(text: Str, keyword: Str) -> Bool { text.trim().equals_no_case_ascii(keyword) }

// The two circles count even if they're hidden, but a hidden stroke isn't read at all.
fn Drawing.add(edit self, kind: Str, tag: Tag, context: Context) {
  id = tag.get("id")
  is_post = kind == "circle" and id is "start" | "finish" and not @centers.has(id)
  if not is_post and (context.is_hidden or kind is not "path" | "polyline") { return }
  to_page = context.to_page else fail malformed("a {kind}", "a transform can't be read")
  if is_post {
    @centers[id] = to_page.apply(Vector { x: length(tag.get("cx")), y: length(tag.get("cy")) })
    return
  }

  found = if kind == "path" {
    strokes.of_path(tag.get("d"))
  } else {
    strokes.of_polyline(tag.get("points"))
  }

  for stroke in found { @strokes.push(transformed(stroke, to_page)) }
}

// In SVG's own pixels. One that's left out is zero.
fn length(attribute: Str) -> F64 {
  if attribute.is_empty() { return 0.0 }
  var scanner = scan.new(attribute)
  number = figures.read(edit scanner)
  number * (pixels_per(scanner.rest.trim()) else fail scanner.error("expected a fixed length"))
}

table pixels_per(unit: Str) -> F64? {
  "" or "px" => 1.0
  "in"       => 96.0
  "cm"       => 96.0 / 2.54
  "mm"       => 96.0 / 25.4
  "pt"       => 96.0 / 72.0
  "pc"       => 16.0
  else       => none
}

fn malformed(place: Str, problem: Str) -> BadDrawing {
  BadDrawing { reason: "it's malformed, in {place}: {problem}" }
}
