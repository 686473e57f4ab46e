// When a run with named peaks agrees. bench/peaks.stet counts over many seeds.

import random
import vegas { Verdict, integrate_with_peaks }
import ../bench/common/normal { normal }
import ./helpers { is_right, named, no_learning, square }

test "a peak with fewer floats than points doesn't agree" {
  (center, verdict) = each((0.5, Verdict.too_few_hits), (0.0, Verdict.agree))
  var rng = random.new(1)
  peaks = [named(1, center, 1e-15)]
  found = integrate_with_peaks(
    x => normal(x, center, 1e-15),
    [(-1.0, 1.0)],
    peaks,
    10_000,
    edit rng,
    no_learning,
  )
  expect found.verdict == verdict
}

test "it takes 1,000 measuring points to agree with peaks too" {
  (budget, verdict) = each((999, Verdict.too_few_hits), (1_000, Verdict.agree))
  var rng = random.new(1)
  peaks = [named(2, 0.5, 0.1)]
  found =
    integrate_with_peaks(x => normal(x, 0.5, 0.1), square, peaks, budget, edit rng, no_learning)
  expect found.verdict == verdict
}

test "a rough peak that the points haven't reached doesn't hide behind one that they have" {
  rough = each(named(12, 0.31, 0.005), named(12, 0.32, 0.02))
  height = each(1.0, -1e-250, 1e250)
  var rng = random.new(each(1, 2, 3))
  found = integrate_with_peaks(
    x => height * (normal(x, 0.3, 0.01) + normal(x, 0.7, 0.01)),
    [(0.0, 1.0); 12],
    [named(12, 0.7, 0.01), rough],
    1_000,
    edit rng,
    no_learning,
  )
  expect found.verdict == :too_few_hits
}

test "a wrong peak where the function is flat, faint or 0 doesn't keep a run from agreeing" {
  (background, width) = each((1.0, 0.05), (0.0, 0.05), (0.0, 0.001))
  peaks = [named(4, 0.3, width), named(4, 0.9, 0.01)]
  var rng = random.new(1)
  found = integrate_with_peaks(
    x => background + normal(x, 0.3, width),
    [(0.0, 1.0); 4],
    peaks,
    10_000,
    edit rng,
    no_learning,
  )
  expect found.verdict == :agree and is_right(found, background + 1.0)
}

test "a peak on a corner isn't taken for a steep edge when it has few points" {
  var agreed = 0
  for seed in 1..=20 {
    var rng = random.new(seed)
    found = integrate_with_peaks(
      x => normal(x, 0.0, 0.01),
      [(0.0, 1.0); 8],
      [named(8, 0.0, 0.01)],
      2_000,
      edit rng,
    )
    agreed += Int(found.verdict == :agree and is_right(found, 1.0 / 256.0))
  }

  expect agreed >= 18
}
