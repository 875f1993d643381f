// Ways to move, turn, stretch and skew the plane, as in SVG's `transform` attribute.
import scan
import ./figures
import ./geometry { Vector }

// What becomes of a step along each axis, and of the origin. By default, nothing changes.
pub data Transform {
  x_axis: Vector = Vector { x: 1.0, y: 0.0 },
  y_axis: Vector = Vector { x: 0.0, y: 1.0 },
  origin: Vector = Vector { x: 0.0, y: 0.0 },
}

pub fn Transform.apply(self, position: Vector) -> Vector { @origin + @stretch(position) }

fn Transform.stretch(self, step: Vector) -> Vector { @x_axis * step.x + @y_axis * step.y }

// Does `inner` first, and then this.
pub fn Transform.after(self, inner: Transform) -> Transform {
  Transform {
    x_axis: @stretch(inner.x_axis),
    y_axis: @stretch(inner.y_axis),
    origin: @apply(inner.origin),
  }
}

pub fn translation(x: F64, y: F64) -> Transform { Transform { origin: Vector { x, y } } }

pub fn scaling(x: F64, y: F64) -> Transform {
  Transform { x_axis: Vector { x, y: 0.0 }, y_axis: Vector { x: 0.0, y } }
}

pub fn rotation(radians: F64) -> Transform {
  (cos, sin) = (radians.cos(), radians.sin())
  Transform { x_axis: Vector { x: cos, y: sin }, y_axis: Vector { x: -sin, y: cos } }
}

const letters = ascii_set_where(c => c is 'a'..='z' | 'A'..='Z')

pub fn parse(attribute: Str) -> Transform {
  var scanner = scan.new(attribute), whole = Transform {}
  if attribute.trim() == "none" { return whole }
  while scanner.skip_to_token() is not none {
    name = scanner.eat_word(letters)
    scanner.expect_token("(")
    numbers = figures.read_all(edit scanner)
    scanner.expect_token(")")
    step = named(name, numbers) else fail scanner.error("it's of no known form")
    whole = whole.after(step)
    _ = scanner.eat_token(",")
  }

  whole
}

fn named(name: Str, numbers: [F64]) -> Transform? {
  match (name, numbers) {
    ("matrix", [a, b, c, d, x, y]) => Transform {
      x_axis: Vector { x: a, y: b },
      y_axis: Vector { x: c, y: d },
      origin: Vector { x, y },
    }
    ("translate", [x]) => translation(x, 0.0)
    ("translate", [x, y]) => translation(x, y)
    ("scale", [factor]) => scaling(factor, factor)
    ("scale", [x, y]) => scaling(x, y)
    ("rotate", [degrees]) => rotation(degrees.to_radians())
    ("rotate", [degrees, x, y]) =>
      translation(x, y).after(rotation(degrees.to_radians())).after(translation(-x, -y))
    ("skewX", [degrees]) => Transform { y_axis: Vector { x: degrees.to_radians().tan(), y: 1.0 } }
    ("skewY", [degrees]) => Transform { x_axis: Vector { x: 1.0, y: degrees.to_radians().tan() } }
    else => none
  }
}
