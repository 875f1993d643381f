test "half of the sharpest bend costs what a corner of that angle would" {
  (angle, friction) = (each(0.175, -0.175), each(0.1, 0.5, 1.0))
  exact = 1e6 * (1.0 - (-2.0 * friction * angle.abs()).exp())
  estimate = loss_along(Vector { x: 0.0, y: -1.0 }, angle, 1e6, friction)
  expect estimate.is_near(exact, exact * 0.025 * friction * friction)
}
