// Finds where each obstacle's number can be read. All of this is in pixels of the view.
import markup
import ./geometry { Vector }
import ./layout { View, inner_width, tenths }
import ./obstacles { Obstacle }

// The furthest that a number is from its obstacle. That's enough to get it clear of a post.
const max_distance = 32.0

// Half the width of an obstacle's edge, which can be in view when the rest isn't.
const edge = 0.75

// A box that something is drawn in.
pub data Patch { center: Vector, half_size: Vector }

fn Patch.overlaps(self, other: Patch) -> Bool {
  (apart, needed) = (@center - other.center, @half_size + other.half_size)
  apart.x.abs() < needed.x and apart.y.abs() < needed.y
}

// All that's within `radius` of a box. A circle's box is a point, and a rectangle has no radius.
data Outline { low: Vector, high: Vector, radius: F64 }

fn Outline.of(obstacle: Obstacle, view: View) -> Outline {
  match obstacle {
    :circle(circle) => {
      center = view.pixel(circle.center.vector())
      Outline { low: center, high: center, radius: view.radius(circle.radius) }
    }
    :rectangle(box) => {
      (low, high) = (view.pixel(box.low.vector()), view.pixel(box.high.vector()))
      Outline { low: Vector { ..low, y: high.y }, high: Vector { ..high, y: low.y }, radius: 0.0 }
    }
  }
}

// It's zero inside.
fn Outline.distance_to(self, spot: Vector) -> F64 {
  max((spot - spot.clamped(@low, @high)).length() - @radius, 0.0)
}

// The center of an obstacle, or if that's cut off, the middle of the part that's in view.
fn Outline.middle_in(self, view: View) -> Vector? {
  nearest = (within(view, @low) + within(view, @high)) / 2.0
  if @distance_to(nearest) > edge { return none }

  // For a circle whose center is out of view, that's halfway from the side of the view to its rim.
  inward = nearest - nearest.clamped(@low, @high)
  outside = inward.length()
  if outside == 0.0 or outside >= @radius { return nearest }
  within(view, nearest + inward * ((@radius / outside - 1.0) / 2.0))
}

// The nearest spot that's at least `inset` from the sides of the view.
fn within(view: View, spot: Vector, inset: Vector = Vector { x: 0.0, y: 0.0 }) -> Vector {
  spot.clamped(inset, Vector { x: inner_width, y: view.height } - inset)
}

// Places to try for a number: close around the middle, and spread over all that's in view.
fn Outline.spots(self, middle: Vector, view: View) -> List<Vector> {
  rim = Vector { x: @radius, y: @radius }
  half = (within(view, @high + rim) - within(view, @low - rim)) / 2.0
  var spots = List<Vector>()
  for column in -4..=4 {
    for row in -4..=4 {
      (x, y) = (F64(column) / 4.0, F64(row) / 4.0)
      spots.push(middle + Vector { x, y } * max_distance)
      spots.push(middle + Vector { x: x * half.x, y: y * half.y } * 0.8)
    }
  }

  spots
}

// Numbers the obstacles that are in view. The numbers keep off each other and what's `taken`,
// unless a crowd leaves no room.
pub fn draw(in_the_way: [Obstacle], view: View, take taken: List<Patch>) -> Html {
  outlines = in_the_way.map(obstacle => Outline.of(obstacle, view))
  var labels = List<Html>()
  for index, outline in outlines {
    middle = outline.middle_in(view) else continue
    number = "{index + 1}"
    half_size = Vector { x: 4.5 * F64(number.size) + 2.0, y: 8.0 }
    patches = outline.spots(middle, view)
      .map(spot => Patch { center: within(view, spot, half_size), half_size })
      .filter(patch => outline.distance_to(patch.center) <= max_distance)

    // On the obstacle is better than beside it, and so is a part that no later obstacle covers.
    best = patches.min_by(
      patch => (
        taken.any(other => other.overlaps(patch)),
        outline.distance_to(patch.center).round(),
        outlines[index + 1..].any(later => later.distance_to(patch.center) == 0.0),
        (patch.center - middle).length(),
      )
    ) else panic("the middle is near enough")

    taken.push(best)
    (x, y) = (tenths(best.center.x), tenths(best.center.y + 5.0))
    labels.push("<text class='number' x='{x}' y='{y}'>{number}</text>\n")
  }

  Html.join(labels)
}
