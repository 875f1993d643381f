// A bead that's threaded on a wire, and its energy.
//
// Energy is counted as the height that it could lift the bead, so the bead's mass doesn't matter.
// Floats only estimate what friction takes. The accounts themselves are exact, so no rounding can
// give a bead energy.
part proofs/rounding

import ./geometry { Coordinate, Point, Vector, micrometers_per_meter }
import ./tracks { Curvature }

// In micrometers per second squared.
const gravity = 9.81 * F64(micrometers_per_meter)

// Energy is in whole units of about a nanometer. It's finer than places are, since friction's loss
// is rounded on each of hundreds of pieces, and a bead on a gentle slope has little to spare.
pub const energy_per_micrometer = 1024

// A loss is raised by this factor, so that no error in a float can make it too small.
const loss_margin = 1.0 + 1e-12

// How finely a place between the ends of a piece is found.
const path_steps = 1 << 30

// The coefficient of friction, at rest and when sliding. Much above 1, the estimate in
// `loss_along` could stop a bead on a bend where a real one would carry on.
pub type Friction = F64 where 0.0 <= it <= 1.0

pub type Bead {
  pub readonly at: Point,
  pub readonly motion: Int,  // its kinetic energy
  pub readonly heat: Int,    // what friction has taken so far
  pub readonly release_height: Coordinate,
}
  // Energy only changes form.
  claim @motion + @heat == energy_of(@release_height - @at.y)
  claim @motion >= 0 and @heat >= 0

// The energy that a fall of so many micrometers gives.
pub fn energy_of(height: Int) -> Int { height * energy_per_micrometer }

// The height that the energy could lift a bead, in micrometers.
pub fn height_of(energy: Int) -> F64 { F64(energy) / F64(energy_per_micrometer) }

pub fn Bead.released_at(start: Point) -> Bead {
  Bead { at: start, motion: 0, heat: 0, release_height: start.y }
}

// In micrometers per second.
pub fn Bead.speed(self) -> F64 { (2.0 * gravity * height_of(@motion)).sqrt() }

// The bead after it has slid along a straight piece of wire to `target`, or as far as it can.
pub fn Bead.slid_toward(self, target: Point, curvature: Curvature, friction: Friction) -> Bead {
  claim result.release_height == @release_height and result.heat >= @heat
  claim energy_of(result.at.y - @at.y) <= @motion
  claim result.at == target or result.motion == 0
  claim result.at.is_between(@at, target, 1)
  claim if @motion == 0 {
    result.at == @at or (result.at == target and target.y < @at.y)
  }

  claim if result.at != target and result.at.y > @at.y { result.at.y < target.y }
  claim if friction == 0.0
      and energy_of(target.y - @at.y) <= @motion
      and (@motion > 0 or target.y < @at.y) {
    result.at == target and result.heat == @heat
  }

  loss = @friction_loss(target, curvature, friction)
  left = @motion + energy_of(@at.y - target.y) - loss
  if left > 0 or (left == 0 and @motion > 0) {
    return Bead { ..self, at: target, motion: left, heat: @heat + loss }
  }

  if @motion == 0 { return self }

  // It slows steadily, and stops when its motion is used up.
  at = partway(@at, target, @motion, @motion - left)
  proof strays_by_one(at, @at, target, @motion, @motion - left, @at, target, 0)
  Bead { ..self, at, motion: 0, heat: energy_of(@release_height - at.y) }
}

// The point that's `part / whole` of the way. It's rounded toward `from`, so that a bead never
// gets further than its energy pays for.
fn partway(from: Point, to: Point, part: Int, whole: Int) -> Point {
  proved require 0 <= part <= whole and whole > 0
  claim is_rounded(result.x, from.x, to.x, part, whole)
  claim is_rounded(result.y, from.y, to.y, part, whole)

  Point {
    x: from.x + portion(to.x - from.x, part, whole),
    y: from.y + portion(to.y - from.y, part, whole),
  }
}

// Rounds toward zero. The product may not fit in an Int.
fn portion(amount: Int, part: Int, whole: Int) -> Int { Int(i128(amount) * part / whole) }

// What friction takes on the way to `target`. It's rounded up, so that a bead never gets further
// for having its track cut into pieces.
fn Bead.friction_loss(self, target: Point, curvature: Curvature, friction: Friction) -> Int {
  claim result >= 0
  claim if friction == 0.0 { result == 0 }

  if friction == 0.0 { return 0 }
  half = @at.offset_to(target) / 2.0
  motion = height_of(@motion)
  first = loss_along(half, curvature.first_half, motion, friction)
  second = loss_along(half, curvature.second_half, max(motion - half.y - first, 0.0), friction)
  loss = (first + second) * F64(energy_per_micrometer) * loss_margin
  loss.ceil().to_int(0, 1 << 50) else panic("a loss is a few kilometers at most")
}

// The wire presses on the bead to hold up its weight, and to turn it. Those add up in a dip, and
// offset each other over a hump. The second grows with speed, so this uses the speed halfway along.
// The motion and the loss are heights, in micrometers.
fn loss_along(path: Vector, curvature: F64, motion: F64, friction: Friction) -> F64 {
  bend = curvature * path.length()
  at_first = friction * (path.x + 2.0 * motion * bend).abs()
  motion_halfway = max(motion - (path.y + at_first) / 2.0, 0.0)
  friction * (path.x + 2.0 * motion_halfway * bend).abs()
}

// The bead after it has turned a corner. However tight a bend is, it multiplies the speed by
// exp(-friction * angle), so a corner slows a bead and never stops it.
pub fn Bead.cornered(self, angle: F64, friction: Friction) -> Bead {
  claim result.at == @at and result.release_height == @release_height and result.heat >= @heat
  claim (result.motion == 0) == (@motion == 0)
  claim if friction == 0.0 { result.heat == @heat }

  if friction == 0.0 or angle == 0.0 or @motion == 0 { return self }
  kept = F64(@motion) * (-2.0 * friction * angle).exp()
  motion = kept.ceil().to_int(1, @motion) else panic("a corner's angle is a few turns at most")
  Bead { ..self, motion, heat: @heat + @motion - motion }
}

// The bead at rest at a place that's no higher. What it would have gained on the way is heat.
pub fn Bead.settled_at(self, place: Point) -> Bead {
  proved require place.y <= @at.y

  Bead { ..self, at: place, motion: 0, heat: energy_of(@release_height - place.y) }
}

// How long it takes to become `later` on one piece, where the acceleration is steady.
pub fn Bead.seconds_until(self, later: Bead) -> F64 {
  if later.at == @at { return 0.0 }
  2.0 * @at.offset_to(later.at).length() / (@speed() + later.speed())
}

// The bead when `share` of the time until `later` has passed. Both are on one piece.
pub fn Bead.on_way_to(self, later: Bead, share: F64) -> Bead {
  proved require later.release_height == @release_height and later.heat >= @heat
  claim result.release_height == @release_height and result.heat >= @heat
  claim every a: Point {
    every b: Point {
      if @at.is_between(a, b, 1) and later.at.is_between(a, b, 1) { result.at.is_between(a, b, 2) }
    }
  }

  if later.at == @at { return self }
  (first, last) = (@speed(), later.speed())
  covered = share * (2.0 * first + (last - first) * share) / (first + last)
  part =
    (covered * F64(path_steps)).round().to_int(0, path_steps) else panic("the share is from 0 to 1")
  at = partway(@at, later.at, part, path_steps)
  prove every a: Point {
    every b: Point {
      if @at.is_between(a, b, 1) and later.at.is_between(a, b, 1) { at.is_between(a, b, 2) }
    }
  } by {
    strays_by_one(at, @at, later.at, part, path_steps, a, b, 1)
  }

  // The place is rounded, so the fall to it may not quite pay for its share of the heat.
  fallen = energy_of(@release_height - at.y)
  heat = min(@heat + portion(later.heat - @heat, part, path_steps), fallen)
  Bead { ..self, at, motion: fallen - heat, heat }
}
