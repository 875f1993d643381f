import ./helpers { point, track }

fn run(name: Str, outcome: Outcome, touched: Size? = none) -> Run {
  Run { entry: Entry { name, track: track([(0.0, 1.0), (1.0, 0.0)]) }, outcome, touched }
}

fn summary(runs: [Run]) -> Text {
  in_display_order(ranked(runs)).map(each => "{each.run.entry.name}{each.rank else 0}").join(" ")
}

test "times that round to the same millisecond share a rank, and the next rank is skipped" {
  runs = [
    run("d", :finished(1_000_500)),
    run("b", :finished(1_000_499)),
    run("a", :finished(999_499)),
    run("c", :finished(999_500)),
  ]

  expect summary(runs) == "a1 b2 c2 d4"
}

test "stalled and illegal entries come last, and push nobody down" {
  stall = descents.Stall { after: 1, at: point(0.0, 1.0), slides_back: false }
  runs = [
    run("cheat", :finished(5), 0),
    run("stuck", :stalled(stall)),
    run("fair", :finished(9000)),
  ]
  expect summary(runs) == "fair1 stuck0 cheat0"
  expect summary([]) == ""
}

test "the winner is the first of the quickest legal finishers that qualify" {
  runs = [
    run("cheat", :finished(1), 0),
    run("slow", :finished(9)),
    run("quick", :finished(5)),
    run("twin", :finished(5)),
  ]

  expect winner(runs) == 2 and winner(runs[..1]) is none
  expect winner_among(runs, each => each.entry.name != "quick") == 3
  expect winner_among(runs, _ => false) is none
}
