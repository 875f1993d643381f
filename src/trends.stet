// Finds the curve that the beginning of a shaky line wavers about.
import ./geometry { Vector }
import ./polylines

// A line that crosses its trend less often than this is just of another shape, and isn't shaky.
const least_crossings = 10

// In micrometers. Rounding and cutting a curve into pieces don't put a point so far from it.
const least_waver = 3.0

// The shares of a line's length that a trend is tried on.
const stretches = [0.4, 0.28, 0.2, 0.14, 0.1, 0.07, 0.05, 0.035, 0.025]

// Where the trend begins, if it's carried back as far as the start. It's none for a steady line.
pub fn beginning(line: [Vector], start: Vector) -> Vector? {
  along = polylines.distances(line)
  fits = stretches.filter_map(share => {
    count = along.partition_point(distance => distance <= along[line.size - 1] * share)
    fitted(line[..count], start)
  })

  // A long stretch may be no parabola, and a short one is swayed by its shakes. So this takes the
  // answer that's nearest to all the others.
  places = fits.filter(fit => fit.crossings >= least_crossings).map(fit => fit.beginning)
  places.min_by(place => places.sum(other => (other - place).length()))
}

data Fit { beginning: Vector, crossings: Int }

// Fits a parabola by least squares. Returns none if the stretch is too short to carry it back.
fn fitted(stretch: [Vector], start: Vector) -> Fit? {
  chord = stretch[stretch.size - 1] - stretch[0]
  if stretch.size <= least_crossings or chord.length() <= 3.0 * (stretch[0] - start).length() {
    return none
  }

  forward = chord / chord.length()
  left = Vector { x: -forward.y, y: forward.x }
  ahead = stretch.map(point => (point - start).dot(forward))
  var aside = stretch.map(point => (point - start).dot(left))

  // These three terms are orthogonal over the stretch, so each can be fitted by itself.
  middle = mean(ahead)
  variance = mean(ahead.map(x => (x - middle).powi(2)))
  skew = mean(ahead.map(x => (x - middle).powi(3))) / variance
  first = min(ahead[0], 0.0)
  terms =
    (ahead + [first]).map(x => [1.0, x - middle, (x - middle) * (x - middle - skew) - variance])

  var place = start + forward * first
  for k in 0..3 {
    term = terms[..aside.size].map(values => values[k])
    weight = List.filled_by(aside.size, i => aside[i] * term[i]).sum() / term.sum(x => x * x)
    for i, x in term { aside[i] -= weight * x }
    place += left * (weight * terms[aside.size][k])
  }

  var sides = aside.filter(miss => miss.abs() > least_waver).map(miss => miss > 0.0)
  sides.dedup()
  Fit { beginning: place, crossings: sides.size - 1 }
}

fn mean(numbers: [F64]) -> F64 { numbers.sum() / F64(numbers.size) }
