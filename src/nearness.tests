import ./helpers { point }

const level = [point(0.0, 0.0), point(4.0, 0.0)]
const peaked = [point(0.0, 0.0), point(2.0, 1.0), point(4.0, 0.0)]

test "a peak counts on either line, to the micrometer" {
  reach = each(999_999, 1_000_000)
  expect follows(level, [1, 2], peaked, reach) == (reach == 1_000_000)
  expect follows(peaked, [1, 1, 1], level, reach) == (reach == 1_000_000)
}

test "the ends have to be the same" {
  expect not follows(level, [1, 1], [level[0], point(4.0, 0.1)], 1_000_000)
}

test "no guide gets a stray piece through, though every joint is on the other line" {
  (a, b, c, d) = (point(0.0, 0.0), point(4.0, 0.0), point(4.0, 4.0), point(0.0, 4.0))
  beside = [1, each(0..5), each(0..5), each(0..5)]
  expect not follows([a, c, b, d], beside, [a, b, c, d], 1_000_000)
}
