// Integrals whose exact values are known.

import math { pi }
import random
import vegas { Options, integrate }

const cube = [(0.0, 1.0); 3]

fn bell(x: [F64], width: F64) -> F64 {
  (-math.sum_of(x, coordinate => ((coordinate - 0.4) / width).powi(2))).exp()
}

test "learning cuts the error on a peak at least tenfold" {
  var rng = random.new(1)
  plain = Options { learning_rounds: 0, max_cells: 1 }
  uniform = integrate(x => bell(x, 0.03), cube, 40_000, edit rng, plain)
  learned = integrate(x => bell(x, 0.03), cube, 40_000, edit rng)
  expect learned.integral.is_near((0.03 * pi.sqrt()).powi(3), 4.0 * learned.standard_error)
  expect learned.standard_error < uniform.standard_error / 10.0
}

test "a constant comes out to rounding error, and its rounds agree" {
  (dimensions, budget) = each((1, 40), (1, 20_000), (3, 5_000), (40, 1_000), (40, 2_000))
  var rng = random.new(1)
  found = integrate(_ => -0.3, List.filled(dimensions, (0.1, 0.8)), budget, edit rng)
  exact = -0.3 * 0.7.powi(dimensions)
  expect found.integral.is_near(exact, 1e-13 * exact.abs())
  expect found.verdict == if budget < 2_000 { :too_few_hits } else { :agree }
  expect 0.0 < found.standard_error < 1e-13 * exact.abs()
}

test "scaling the function scales the answer, however far" {
  scale = each(-1.0, 1.0.ldexp(-900), 1.0.ldexp(1_000))
  var first = random.new(1), second = random.new(1)
  plain = integrate(x => bell(x, 0.3), cube, 2_000, edit first)
  scaled = integrate(x => scale * bell(x, 0.3), cube, 2_000, edit second)
  expect (scaled.integral / scale).is_near(plain.integral, 1e-9)
  expect (scaled.standard_error / scale.abs()).is_near(plain.standard_error, 1e-9)
}

test "a box's volume needn't fit in an F64" {
  (side, value, exact) = each((1e100, 1e-300, 1e200), (1e-100, 1e300, 1e-200))
  var rng = random.new(1)
  found = integrate(_ => value, [(0.0, side); 5], 1_000, edit rng)
  expect (found.integral / exact).is_near(1.0, 1e-12)
}

test "the function may itself integrate" {
  var outer = random.new(1), inner = random.new(2)
  quick = Options { learning_rounds: 0, measuring_rounds: 2 }
  triangle = integrate(x => {
    integrate(y => y[0], [(0.0, x[0])], 40, edit inner, quick).integral
  }, [(0.0, 1.0)], 200, edit outer, quick)

  expect triangle.integral.is_near(1.0 / 6.0, 1e-3)
}
