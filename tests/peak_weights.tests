// Naming peaks, rightly or wrongly, never changes which integral is estimated.

import random { Rng }
import vegas { Options, integrate, integrate_with_peaks }
import ../bench/common/normal { normal }
import ./helpers { is_right, named, no_learning, square }

test "two bells are both counted, and with no learning their peaks are used as given" {
  peaks = [named(6, 0.3, 0.05), named(6, 0.7, 0.05)]
  var rng = random.new(1)
  found = integrate_with_peaks(
    x => normal(x, 0.3, 0.05) + normal(x, 0.7, 0.05),
    [(0.0, 1.0); 6],
    peaks,
    10_000,
    edit rng,
    no_learning,
  )
  expect found.verdict == :agree and is_right(found, 2.0) and found.standard_error < 0.02
  expect found.peaks() == peaks
}

test "peaks that overlap, repeat or spill out of the box don't change the integral" {
  peaks = [named(2, 0.0, 0.05), named(2, 0.0, 0.05), named(2, 0.1, 0.2), named(2, 1.0, 10.0)]
  var rng = random.new(1)
  options = Options { learning_rounds: each(0, 10) }
  found =
    integrate_with_peaks(x => 1.0 - 3.0 * x[0] * x[1], square, peaks, 20_000, edit rng, options)
  expect found.verdict == :agree and is_right(found, 0.25) and found.standard_error < 0.01
}

test "the error allows for a wrong peak that's too narrow for the box's points to land on" {
  var rng = random.new(each(1, 2, 3))
  found = integrate_with_peaks(
    _ => 1.0,
    [(0.0, 1.0)],
    [named(1, 0.4, 1e-8)],
    20_000,
    edit rng,
    no_learning,
  )
  expect is_right(found, 1.0)
}

test "a peak that's narrower than the floats at a face doesn't change the integral" {
  (dimensions, width) = each((1, 1e-300), (2, 1e-300), (3, 1e-300), (2, 1e-30), (2, 5e-324))
  var rng = random.new(1)
  box = List.filled(dimensions, (0.0, 1.0))
  found = integrate_with_peaks(_ => 1.0, box, [named(dimensions, 1.0, width)], 100_000, edit rng)
  expect found.integral.is_near(1.0, 0.001)
}

// A side's low end and its width. Some have only a few floats, and some have 0 at an end or inside.
const odd_sides = [
  (0.0, 1.0),
  (-1.0, 1.0),
  (-0.3, 1.0),
  (1e15, 1.0),
  (1e15, 20.0),
  (-1e12, 1.0),
  (1e-300, 1e-300),
]

// This is at an end of the side or a few floats from one, or else anywhere in it.
fn any_place(low: F64, high: F64, edit rng: Rng) -> F64 {
  if rng.below(3) == 0 { return low + rng.float() * (high - low) }

  (end, other_end) = if rng.below(2) == 0 { (low, high) } else { (high, low) }
  var place = end
  for _ in 0..rng.below(3) { place = place.nextafter(other_end) }
  place
}

// This is near the spacing of the floats there, or else of any size.
fn any_width(place: F64, edit rng: Rng) -> F64 {
  spacing = place.nextafter(F64.infinity()) - place
  near = max(spacing * (14.0 * rng.float() - 7.0).exp2(), 5e-324)
  if rng.below(2) == 0 { near } else { 1.0.ldexp(rng.below(2_098) - 1_074) }
}

test "no peak changes a constant's integral, however narrow it is and wherever it lies" {
  var rng = random.new(each(0..150))
  var box = List<(F64, F64)>(), peak = named(0, 0.0, 0.0), exact = 1e300
  for _ in 0..=rng.below(2) {
    (low, width) = odd_sides[rng.below(odd_sides.size)]
    place = any_place(low, low + width, edit rng)
    box.push((low, low + width))
    peak.position.push(place)
    peak.widths.push(any_width(place, edit rng))
    exact *= width
  }

  options = Options { learning_rounds: 2 * rng.below(2), measuring_rounds: 2 }
  found = integrate_with_peaks(_ => 1e300, box, [peak], 4_000, edit rng, options)
  expect is_right(found, exact)

  // On a side of a few floats, learning makes bins of no width, which are noisy even with no peak.
  if options.learning_rounds == 0 { expect found.standard_error < 0.03 * exact }
}

test "naming no peaks is the same as a plain run" {
  var rng = random.new(1), same = random.new(1)
  found = integrate_with_peaks(x => x[0] * x[1], square, [], 2_000, edit rng)
  expect found.rounds == integrate(x => x[0] * x[1], square, 2_000, edit same).rounds
  expect found.peaks() == []
}
