test "the density of two correlated coordinates is the textbook's" {
  (x, y, r) = (each(-1.0, 0.0, 0.3), each(0.0, 2.0), each(0.0, 0.9, -0.5))
  exponent = (x * x - 2.0 * r * x * y + y * y) / (2.0 * (1.0 - r * r))
  expected = (-exponent).exp() / (tau * 0.25 * (1.0 - r * r).sqrt())
  expect (normal([3.0 + 0.5 * x, 3.0 + 0.5 * y], 3.0, 0.5, r) / expected).is_near(1.0, 1e-12)
}
