// Why rounding to micrometers can't take a bead off its wire.
part of beads

// Whether `value` is within 1 of the number that's `part / whole` of the way, and not past an end.
spec fn is_rounded(value: Int, from: Int, to: Int, part: Int, whole: Int) -> Bool {
  min(from, to) <= value <= max(from, to) and error(value, from, to, part, whole).abs() <= whole
}

// What rounding added, times `whole`.
spec fn error(value: Int, from: Int, to: Int, part: Int, whole: Int) -> Int {
  (value - from) * whole - (to - from) * part
}

// A rounded point between two others is at most a micrometer further from a line than they are.
proof fn strays_by_one(
  at: Point,
  from: Point,
  to: Point,
  part: Int,
  whole: Int,
  a: Point,
  b: Point,
  slack: Int,
) {
  require 0 <= part <= whole, whole > 0
  require is_rounded(at.x, from.x, to.x, part, whole), is_rounded(at.y, from.y, to.y, part, whole)
  require from.is_between(a, b, slack), to.is_between(a, b, slack)

  claim at.is_between(a, b, slack + 1)

  (run, rise) = (b.x - a.x, b.y - a.y)
  (across, up) = (error(at.x, from.x, to.x, part, whole), error(at.y, from.y, to.y, part, whole))
  reach = run.abs() + rise.abs()

  // Its distance from the line is a weighted average of theirs, plus what rounding added.
  prove at.aside(a, b) * whole
    == (whole - part) * from.aside(a, b) + part * to.aside(a, b) + run * up - rise * across
  scaled(whole - part, from.aside(a, b), slack * reach)
  scaled(part, to.aside(a, b), slack * reach)
  scaled(run, up, whole)
  scaled(rise, across, whole)
  divided(at.aside(a, b), (slack + 1) * reach, whole)
}

proof fn scaled(factor: Int, value: Int, limit: Int) {
  require value.abs() <= limit

  claim (factor * value).abs() <= factor.abs() * limit
}

proof fn divided(value: Int, limit: Int, whole: Int) {
  require whole > 0, (value * whole).abs() <= limit * whole

  claim value.abs() <= limit
}
