// A run whose rounds agree has an error that covers the truth. bench/honesty.stet counts how often
// that fails, over many seeds and functions.

import math { tau }
import random
import vegas { Estimate, integrate }

fn is_misleading(found: Estimate, exact: F64) -> Bool {
  found.verdict == :agree and not found.integral.is_near(exact, 5.0 * found.standard_error)
}

// The normal density in eight dimensions, with every correlation 0.9.
fn correlated_peak(x: [F64]) -> F64 {
  exponent = (math.sum_of(x, t => t * t) - 0.9 * math.sum(x).powi(2) / 7.3) / 0.2
  (-exponent).exp() / (tau.powi(8) * 0.1.powi(7) * 7.3).sqrt()
}

test "a correlated peak doesn't mislead" {
  var rng = random.new(1)
  expect not is_misleading(integrate(correlated_peak, [(-6.0, 6.0); 8], 100_000, edit rng), 1.0)
}

test "a steep edge doesn't mislead" {
  var rng = random.new(2)
  expect not is_misleading(integrate(x => x[0].pow(-0.9), [(0.0, 1.0); 2], 100_000, edit rng), 10.0)
}
