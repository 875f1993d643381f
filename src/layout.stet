// What the picture covers, in space and in time, and where that falls on the page.
import ./descents { Microseconds, Outcome }
import ./geometry { Point, Vector }

pub const page_width = 1100.0
pub const margin = 30.0
pub const inner_width = page_width - 2.0 * margin
pub const header_height = 84.0

const padding = 46.0
const max_view_height = 560.0
const min_view_height = 240.0

// The part of the board that's drawn. It has one scale for both axes, so slopes look true.
pub data View { center: Vector, pixels_per_micrometer: F64, height: F64 }

// The view that fits these points, of which two have to differ.
pub fn View.around(points: [Point]) -> View {
  var low = points[0].vector(), high = points[0].vector()
  for point in points {
    low = Vector { x: min(low.x, F64(point.x)), y: min(low.y, F64(point.y)) }
    high = Vector { x: max(high.x, F64(point.x)), y: max(high.y, F64(point.y)) }
  }

  size = high - low
  room = Vector { x: inner_width, y: max_view_height } - Vector { x: padding, y: padding } * 2.0
  scale = 1.0 / max(size.x / room.x, size.y / room.y)
  height = max((size.y * scale + 2.0 * padding).round(), min_view_height)
  View { center: (low + high) / 2.0, pixels_per_micrometer: scale, height }
}

// In pixels from the view's top left corner.
pub fn View.exact_pixel(self, position: Vector) -> Vector {
  offset = (position - @center) * @pixels_per_micrometer
  Vector { x: inner_width / 2.0 + offset.x, y: @height / 2.0 - offset.y }
}

pub fn View.pixel(self, position: Vector) -> Vector {
  exact = @exact_pixel(position)
  Vector { x: tenths(exact.x), y: tenths(exact.y) }
}

// A circle's radius in pixels. Even the smallest can be seen.
pub fn View.radius(self, micrometers: Int) -> F64 {
  max(tenths(F64(micrometers) * @pixels_per_micrometer), 0.5)
}

pub fn tenths(pixels: F64) -> F64 { pixels.round_to(1) }

// The part of the race that's shown, and the time between two marks, both in seconds.
pub data Span { seconds: F64, mark_interval: F64 }

// A bead that only creeps would shrink the rest of the race to a blink, so the picture ends first,
// unless that bead is a winner.
const max_times_quickest = 5.0
const max_seconds = 600.0

// The picture runs on a little, so that the last bead is seen to arrive.
const run_on = 1.02

// `winning_times` are those of the entries that are ranked first, which are among the outcomes.
pub fn Span.covering(outcomes: [Outcome], winning_times: [Microseconds]) -> Span {
  var seconds = 0.0, quickest = F64.infinity()
  for outcome in outcomes {
    seconds = max(seconds, seconds_of_interest(outcome))
    if outcome is :finished(time) { quickest = min(quickest, F64(time) / 1e6) }
  }

  if seconds == 0.0 { seconds = 1.0 }  // Nothing moves.
  seconds = min(seconds * run_on, quickest * max_times_quickest)
  for time in winning_times { seconds = max(seconds, F64(time) / 1e6 * run_on) }
  seconds = min(seconds, max_seconds)

  // The marks suit the quickest track, unless that would give a slow winner thousands of them.
  paced_by = quickest.clamp(seconds / max_times_quickest, seconds)
  Span { seconds, mark_interval: round_step(paced_by / 14.0) }
}

fn seconds_of_interest(outcome: Outcome) -> F64 {
  match outcome {
    :finished(time) => F64(time) / 1e6
    // Sliding back takes about as long as getting there did.
    :stalled(stall) => F64(stall.after) / 1e6 * if stall.slides_back { 2.2 } else { 1.0 }
  }
}

// How many whole intervals fit in the span.
pub fn Span.marks(self) -> Size {
  (@seconds / @mark_interval).floor().to_int(0, 100) else panic("there are at most 5 * 14")
}

// The least of 1, 2 or 5 times a power of ten that's at least `least`.
pub fn round_step(least: F64) -> F64 {
  power = 10.0.pow(least.log10().floor())
  power * ([1.0, 2.0, 5.0].first_where(factor => factor * power >= least) else 10.0)
}

// A multiple of a round step, without the noise of floats.
pub fn label(number: F64) -> Text { (number.round_to(9) + 0.0).without_exponent() }
