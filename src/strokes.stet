// Reads the strokes of an SVG `path` or `polyline`. Every kind of segment becomes cubic curves.
import math { tau }
import scan { Scanner }
import ./curves { Bezier }
import ./figures
import ./geometry { Vector }
import ./transforms { rotation, scaling }

// What's drawn without lifting the pen. Each curve starts where the one before it ends.
pub type Stroke = List<Bezier> where it.size > 0

// With so many, the curves are within a billionth of the radius of their circle.
const curves_per_turn = 36

// There's none if it has fewer than two points.
pub fn of_polyline(points: Str) -> List<Stroke> {
  var scanner = scan.new(points), places = List<Vector>()
  while scanner.skip_to_token() is not none { places.push(read_pair(edit scanner)) }
  if places.size < 2 { return [] }
  [List.filled_by(places.size - 1, i => Bezier.straight(places[i], places[i + 1]))]
}

// One for each subpath that draws something.
pub fn of_path(commands: Str) -> List<Stroke> {
  if commands.trim() is "" | "none" { return [] }
  var scanner = scan.new(commands), pen = Pen {}
  if scanner.skip_to_token() is not some('M' | 'm') { fail scanner.error("expected a move first") }
  while scanner.skip_to_token() is some(letter) {
    _ = scanner.next()
    pen.follow(letter, edit scanner)

    // More numbers repeat the command, except that a move goes on as a line.
    repeated: u8 = match letter {
      'Z' | 'z' => continue
      'M' => 'L'
      'm' => 'l'
      else => letter
    }

    while figures.is_next(edit scanner) { pen.follow(repeated, edit scanner) }
  }

  pen.lift()
  pen.strokes
}

const origin = Vector { x: 0.0, y: 0.0 }

// The last point that steered the last segment. A shorthand curve of the same kind mirrors it.
type Steering = unsteered | cubic(Vector) | quadratic(Vector)

data Pen {
  at: Vector = origin,
  steering: Steering = :unsteered,
  under_way: List<Bezier> = [],
  strokes: List<Stroke> = [],
}

fn Pen.follow(edit self, letter: u8, edit scanner: Scanner) {
  command = letter.lower_ascii()
  from = @at
  base = if command == letter { from } else { origin }
  before = replace(edit @steering, :unsteered)
  match command {
    'm' => {
      @lift()
      @at = base + read_pair(edit scanner)
    }
    'z' => {
      if @under_way.size > 0 { @line_to(@under_way[0].from) }
      @lift()
    }
    'l' => @line_to(base + read_pair(edit scanner))
    'h' => @line_to(Vector { ..from, x: base.x + figures.read(edit scanner) })
    'v' => @line_to(Vector { ..from, y: base.y + figures.read(edit scanner) })
    'c' | 's' => {
      mirrored = if before is :cubic(last) { from * 2.0 - last } else { from }
      leaving = if command == 's' { mirrored } else { base + read_pair(edit scanner) }
      arriving = base + read_pair(edit scanner)
      @draw(Bezier { from, leaving, arriving, to: base + read_pair(edit scanner) })
      @steering = :cubic(arriving)
    }
    'q' | 't' => {
      mirrored = if before is :quadratic(last) { from * 2.0 - last } else { from }
      apex = if command == 't' { mirrored } else { base + read_pair(edit scanner) }
      to = base + read_pair(edit scanner)
      @draw(Bezier {
        from,
        leaving: (from + apex * 2.0) / 3.0,
        arriving: (to + apex * 2.0) / 3.0,
        to,
      })

      @steering = :quadratic(apex)
    }
    'a' => {
      arc = read_arc(edit scanner)
      for curve in arc.curves(from, base + read_pair(edit scanner)) { @draw(curve) }
    }
    else => fail scanner.error("expected a path command")
  }
}

fn Pen.draw(edit self, curve: Bezier) {
  @under_way.push(curve)
  @at = curve.to
}

fn Pen.line_to(edit self, to: Vector) { @draw(Bezier.straight(@at, to)) }

fn Pen.lift(edit self) {
  stroke = replace(edit @under_way, [])
  if stroke.size > 0 { @strokes.push(stroke) }
}

fn read_pair(edit scanner: Scanner) -> Vector {
  x = figures.read(edit scanner)
  Vector { x, y: figures.read(edit scanner) }
}

// Part of an ellipse. Clockwise is as it's seen, with y downward.
data Arc { radii: Vector, tilt: F64, is_large: Bool, is_clockwise: Bool }

fn read_arc(edit scanner: Scanner) -> Arc {
  radii = read_pair(edit scanner)
  tilt = figures.read(edit scanner).to_radians()
  is_large = read_flag(edit scanner)
  Arc { radii, tilt, is_large, is_clockwise: read_flag(edit scanner) }
}

// A flag is one digit, so the next number can follow it directly.
fn read_flag(edit scanner: Scanner) -> Bool {
  is_set = scanner.eat_token("1")
  if not is_set and not scanner.eat_token("0") { fail scanner.error("expected 0 or 1") }
  _ = scanner.eat_token(",")
  is_set
}

// This goes by chords and not by the center, which for a very flat arc is too far off to be exact.
fn Arc.curves(self, from: Vector, to: Vector) -> List<Bezier> {
  (width, height) = (@radii.x.abs(), @radii.y.abs())
  if width == 0.0 or height == 0.0 or from == to { return [Bezier.straight(from, to)] }

  // Work on a circle of radius 1. An ellipse that's too small to reach grows until it does.
  chord = scaling(1.0 / width, 1.0 / height).after(rotation(-@tilt)).apply(to - from)
  growth = max(chord.length() / 2.0, 1.0)
  to_ellipse = rotation(@tilt).after(scaling(width * growth, height * growth))
  small_sweep = 2.0 * (chord.length() / 2.0 / growth).asin()
  sweep = if @is_large { tau - small_sweep } else { small_sweep }
  sense = if @is_clockwise { 1.0 } else { -1.0 }
  heading = rotation(-sense * sweep / 2.0).apply(chord / chord.length())

  count = (sweep / tau * F64(curves_per_turn)).ceil().to_int_clamped(1, curves_per_turn)
  reach = 4.0 / 3.0 * (sweep / F64(count) / 4.0).tan()
  stops = List.filled_by(count + 1, i => {
    angle = sweep * F64(i) / F64(count)
    offset = rotation(sense * angle / 2.0).apply(heading) * (2.0 * (angle / 2.0).sin())
    place = if i == count { to } else { from + to_ellipse.apply(offset) }
    (place, to_ellipse.apply(rotation(sense * angle).apply(heading)) * reach)
  })

  List.filled_by(count, i => {
    ((start, leaving), (end, arriving)) = (stops[i], stops[i + 1])
    Bezier { from: start, leaving: start + leaving, arriving: end - arriving, to: end }
  })
}
