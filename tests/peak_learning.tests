// What learning finds of named peaks, and what it may never give up.

import math { tau }
import random
import vegas { Peak, integrate_from, integrate_with_peaks }
import ../bench/common/normal { normal }
import ./helpers { is_right, named, square }

test "rough figures are learned, in order, inside the box and on its corner, at any scale" {
  (unit, height) = each((1.0, 1.0), (1e-140, -1e100), (1e140, 1e-300))
  truth = [(0.7, 0.05), (0.3, 0.001), (0.0, 0.01)]
  peaks = [(0.6, 0.1), (0.301, 0.0005), (0.0, 0.02)].map(
    ((position, width)) => named(2, position * unit, width * unit)
  )
  var rng = random.new(1)
  found = integrate_with_peaks(
    x => {
      height * math.sum_of(truth, ((center, width)) => normal(x.map(t => t / unit), center, width))
    },
    [(0.0, unit); 2],
    peaks,
    30_000,
    edit rng,
  )

  expect found.verdict == :agree and is_right(found, 2.25 * height * unit * unit)
  for at, (center, width) in truth {
    Peak { position, widths } = found.peaks()[at]
    expect position.all(t => (t / unit).is_near(center, 0.3 * width))
    expect widths.all(w => (w / unit).is_near(width, 0.2 * width))
  }
}

test "a peak's tilt is learned, even where it runs out of the box" {
  var rng = random.new(1)
  found = integrate_with_peaks(
    x => normal([x[0] + x[1]], 1.0, 0.01),
    square,
    [named(2, 0.5, 0.3)],
    20_000,
    edit rng,
  )
  expect found.verdict == :agree and is_right(found, 1.0 - 0.02 / tau.sqrt())
  expect found.standard_error < 0.01
}

test "a larger peak gets more of the points" {
  var rng = random.new(1), calls = 0, hits = [0; 2]
  _ = integrate_with_peaks(
    x => {
      calls += 1
      for at, center in [0.3, 0.7] {
        hits[at] += Int(calls > 10_000 and x.all(t => t.is_near(center, 0.05)))
      }

      normal(x, 0.3, 0.01) + 9.0 * normal(x, 0.7, 0.01)
    },
    square,
    [named(2, 0.3, 0.01), named(2, 0.7, 0.01)],
    20_000,
    edit rng,
  )

  expect hits[1] > 3 * hits[0]
}

test "every round samples a peak where it was named, whatever was seen, and so does a reused grid" {
  height = each(0.0, 1.0)
  peaks = [named(2, 0.3, 0.1), named(2, 0.6, 1e-6)]
  var rng = random.new(1), grid = integrate_with_peaks(_ => 1.0, square, peaks, 240, edit rng).grid
  for _ in 0..2 {
    var calls = 0, hits = [0; 20]
    grid = integrate_from(x => {
      hits[calls / 400] += Int(x.all(t => t.is_near(0.6, 1e-5)))
      calls += 1
      height * normal(x, 0.3, 0.1)
    }, grid, 8_000, edit rng).grid

    expect hits.all(count => count >= 400 / 20 / 2) and grid.named_peaks() == peaks
  }
}

test "a peak that learning never saw still counts" {
  var rng = random.new(1), calls = 0
  found = integrate_with_peaks(
    x => {
      calls += 1
      normal(x, 0.3, 0.05) + if calls > 10_000 { normal(x, 0.7, 0.05) } else { 0.0 }
    },
    [(0.0, 1.0); 6],
    [named(6, 0.3, 0.05), named(6, 0.7, 0.05)],
    20_000,
    edit rng,
  )

  expect found.verdict == :agree and is_right(found, 2.0) and found.standard_error < 0.04
}

test "the grid finds a peak that wasn't named, even a narrower one" {
  width = each(0.05, 0.025)
  var rng = random.new(1)
  found = integrate_with_peaks(
    x => normal(x, 0.3, 0.05) + normal(x, 0.7, width),
    [(0.0, 1.0); 4],
    [named(4, 0.3, 0.05)],
    20_000,
    edit rng,
  )
  expect found.verdict == :agree and is_right(found, 2.0) and found.standard_error < 0.02
}
