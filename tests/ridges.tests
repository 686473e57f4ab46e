// A thin ridge that was named isn't lost. bench/ridges.stet counts over many seeds.

import random
import vegas { integrate_with_peaks }
import ../bench/common/normal { normal }
import ./helpers { is_right, named }

test "a thin ridge that's named exactly isn't lost beside another peak" {
  var rng = random.new(1)
  found = integrate_with_peaks(
    x => normal(x, 0.3, 0.03, 0.999) + normal(x, 0.7, 0.03),
    [(0.0, 1.0); 8],
    [named(8, 0.3, 0.03), named(8, 0.7, 0.03)],
    100_000,
    edit rng,
  )
  expect found.verdict != :agree or is_right(found, 2.0)
}

test "a thin ridge that's named exactly isn't lost on a flat background" {
  var rng = random.new(each(1, 2, 3))
  found = integrate_with_peaks(
    x => 1.0 + normal(x, 0.3, 0.01, 0.999),
    [(0.0, 1.0); 8],
    [named(8, 0.3, 0.01)],
    4_000,
    edit rng,
  )
  expect found.verdict != :agree or is_right(found, 2.0)
}

test "a named ridge isn't mostly lost when learning has only found its middle" {
  var rng = random.new(each(1, 2, 3))
  found = integrate_with_peaks(
    x => 0.1 * normal(x, 0.3, 0.004, 0.985) + normal(x, 0.7, 0.03),
    [(0.0, 1.0); 12],
    [named(12, 0.3, 0.004), named(12, 0.7, 0.03)],
    26_000,
    edit rng,
  )
  expect found.verdict != :agree or is_right(found, 1.1)
}
