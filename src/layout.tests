import ./helpers { point }

test "a view has y upward, one scale and room around the tracks" {
  view = View.around([point(0.0, 1.0), point(4.0, 0.0)])
  expect view.pixel(point(0.0, 1.0).vector()) == Vector { x: 46.0, y: 46.0 }
  expect view.pixel(point(4.0, 0.0).vector()) == Vector { x: 994.0, y: 283.0 }
}

test "a view of a vertical drop is centered" {
  view = View.around([point(2.0, 1.0), point(2.0, 0.0)])
  expect view.pixel(point(2.0, 0.0).vector()) == Vector { x: 520.0, y: 514.0 }
}

test "the span has every finish and a slide back, but doesn't wait for a creeping bead" {
  stall = descents.Stall { after: 2_000_000, at: point(0.0, 0.0), slides_back: true }
  expect 3.0 < Span.covering([:finished(2_000_000), :finished(3_000_000)], []).seconds < 3.1
  expect Span.covering([:finished(2_000_000), :stalled(stall)], []).seconds > 4.0
  expect Span.covering([:finished(2_000_000), :finished(900_000_000)], []).seconds == 10.0
  expect Span.covering([], []).marks() == 10
}

test "the span waits for the last winner, but for no slower bead" {
  outcomes: List<Outcome> = [:finished(2_000_000), :finished(50_000_000), :finished(90_000_000)]
  expect Span.covering(outcomes, [2_000_000]) == Span { seconds: 10.0, mark_interval: 0.2 }
  expect Span.covering(outcomes, [50_000_000, 2_000_000])
    == Span { seconds: 51.0, mark_interval: 1.0 }
}

test "steps are round" {
  expect [0.014, 0.2, 0.21, 6.0, 1000.0].map(x => label(round_step(x))).join(" ")
    == "0.02 0.2 0.5 10 1000"
  expect label(0.1 * 3.0) == "0.3" and label(-0.0) == "0"
}

test "the span is ten minutes at most" {
  expect Span.covering([:finished(900_000_000)], []).seconds == 600.0
  expect Span.covering([:finished(1000), :finished(900_000_000)], [900_000_000]).seconds == 600.0
}

test "the quickest track has from 5 to 14 marks" {
  time = (500.0 * 1.1.powi(each(0..=146))).round().to_int() else panic("it's under ten minutes")
  span = Span.covering([:finished(3 * time), :finished(time)], [])
  expect 5.0 <= F64(time) / 1e6 / span.mark_interval <= 14.0
}
