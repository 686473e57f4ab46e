// The normal density, for the benches and for the tests in tests/.

import math { tau }

// It has this center and this standard deviation on every axis, and a correlation of r between
// every two axes. Distances along and across the diagonal are kept apart, since the usual formula's
// terms cancel when r is near 1.
pub fn normal(x: [F64], center: F64, width: F64, r: F64 = 0.0) -> F64 {
  (mean, along) = (math.sum(x) / F64(x.size), 1.0 + F64(x.size - 1) * r)
  squares = F64(x.size) * (mean - center).powi(2) / along
    + math.sum_of(x, t => (t - mean).powi(2)) / (1.0 - r)
  volume = (width * (tau * (1.0 - r)).sqrt()).powi(x.size) * (along / (1.0 - r)).sqrt()
  (-squares / (2.0 * width * width)).exp() / volume
}
