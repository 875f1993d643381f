// Plays a list of numbers, one for each frame, as an SVG animation that repeats.
import markup
import ./layout { Span }

// The race takes ten seconds to watch, with a pause before it and a longer one after.
pub const playing_seconds = 10
const frames_per_second = 25
const seconds_before = 1
const seconds_after = 3

// A film has this many intervals, and so one more frame.
pub const intervals = playing_seconds * frames_per_second

pub fn interval(span: Span) -> F64 { span.seconds / F64(intervals) }

pub type Attribute = x | y | width | opacity

pub fn animate(attribute: Attribute, values: [F64]) -> Html {
  require values.size == intervals + 1

  before = List.filled(seconds_before * frames_per_second, values[0])
  after = List.filled(seconds_after * frames_per_second, values[intervals])
  list = (before + values + after).map(value => "{value}").join(";")
  duration = seconds_before + playing_seconds + seconds_after

  // A template refuses data in `values`. This is safe since nothing but numbers and the name of a
  // case goes in.
  markup.any_html("""
    <animate attributeName='{attribute.name}' dur='{duration}s' repeatCount='indefinite' values='{list}'/>
    """)
}
