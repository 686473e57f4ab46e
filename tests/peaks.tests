// Named peaks, as a user of the package sees them. bench/peaks.stet counts over many seeds.

import math { pi, tau }
import random { Rng }
import vegas {
  BadBox, BadPeak, BudgetTooSmall, Estimate, NotFinite, Options, Overflow, Peak, Verdict, integrate,
  integrate_from, integrate_with_peaks,
}
import ../bench/common/normal { normal }

const square = [(0.0, 1.0); 2]
const no_learning = Options { learning_rounds: 0 }

fn named(dimensions: Size, position: F64, width: F64) -> Peak {
  Peak { position: List.filled(dimensions, position), widths: List.filled(dimensions, width) }
}

fn is_right(found: Estimate, exact: F64) -> Bool {
  found.integral.is_near(exact, 4.0 * found.standard_error)
}

test "two bells are both counted, and with no learning their peaks are used as given" {
  peaks = [named(6, 0.3, 0.05), named(6, 0.7, 0.05)]
  var rng = random.new(1)
  found = integrate_with_peaks(
    x => normal(x, 0.3, 0.05) + normal(x, 0.7, 0.05),
    [(0.0, 1.0); 6],
    peaks,
    10_000,
    edit rng,
    no_learning,
  )
  expect found.verdict == :agree and is_right(found, 2.0) and found.standard_error < 0.02
  expect found.peaks() == peaks
}

test "peaks that overlap, repeat or spill out of the box don't change the integral" {
  peaks = [named(2, 0.0, 0.05), named(2, 0.0, 0.05), named(2, 0.1, 0.2), named(2, 1.0, 10.0)]
  var rng = random.new(1)
  options = Options { learning_rounds: each(0, 10) }
  found =
    integrate_with_peaks(x => 1.0 - 3.0 * x[0] * x[1], square, peaks, 20_000, edit rng, options)
  expect found.verdict == :agree and is_right(found, 0.25) and found.standard_error < 0.01
}

test "the error allows for a wrong peak that's too narrow for the box's points to land on" {
  var rng = random.new(each(1, 2, 3))
  found = integrate_with_peaks(
    _ => 1.0,
    [(0.0, 1.0)],
    [named(1, 0.4, 1e-8)],
    20_000,
    edit rng,
    no_learning,
  )
  expect is_right(found, 1.0)
}

test "a peak that's narrower than the floats at a face doesn't change the integral" {
  (dimensions, width) = each((1, 1e-300), (2, 1e-300), (3, 1e-300), (2, 1e-30), (2, 5e-324))
  var rng = random.new(1)
  box = List.filled(dimensions, (0.0, 1.0))
  found = integrate_with_peaks(_ => 1.0, box, [named(dimensions, 1.0, width)], 100_000, edit rng)
  expect found.integral.is_near(1.0, 0.001)
}

// A side's low end and its width. Some have only a few floats, and some have 0 at an end or inside.
const odd_sides = [
  (0.0, 1.0),
  (-1.0, 1.0),
  (-0.3, 1.0),
  (1e15, 1.0),
  (1e15, 20.0),
  (-1e12, 1.0),
  (1e-300, 1e-300),
]

// This is at an end of the side or a few floats from one, or else anywhere in it.
fn any_place(low: F64, high: F64, edit rng: Rng) -> F64 {
  if rng.below(3) == 0 { return low + rng.float() * (high - low) }

  (end, other_end) = if rng.below(2) == 0 { (low, high) } else { (high, low) }
  var place = end
  for _ in 0..rng.below(3) { place = place.nextafter(other_end) }
  place
}

// This is near the spacing of the floats there, or else of any size.
fn any_width(place: F64, edit rng: Rng) -> F64 {
  spacing = place.nextafter(F64.infinity()) - place
  near = max(spacing * (14.0 * rng.float() - 7.0).exp2(), 5e-324)
  if rng.below(2) == 0 { near } else { 1.0.ldexp(rng.below(2_098) - 1_074) }
}

test "no peak changes a constant's integral, however narrow it is and wherever it lies" {
  var rng = random.new(each(0..150))
  var box = List<(F64, F64)>(), peak = named(0, 0.0, 0.0), exact = 1e300
  for _ in 0..=rng.below(2) {
    (low, width) = odd_sides[rng.below(odd_sides.size)]
    place = any_place(low, low + width, edit rng)
    box.push((low, low + width))
    peak.position.push(place)
    peak.widths.push(any_width(place, edit rng))
    exact *= width
  }

  options = Options { learning_rounds: 2 * rng.below(2), measuring_rounds: 2 }
  found = integrate_with_peaks(_ => 1e300, box, [peak], 4_000, edit rng, options)
  expect is_right(found, exact)

  // On a side of a few floats, learning makes bins of no width, which are noisy even with no peak.
  if options.learning_rounds == 0 { expect found.standard_error < 0.03 * exact }
}

test "naming no peaks is the same as a plain run" {
  var rng = random.new(1), same = random.new(1)
  found = integrate_with_peaks(x => x[0] * x[1], square, [], 2_000, edit rng)
  expect found.rounds == integrate(x => x[0] * x[1], square, 2_000, edit same).rounds
  expect found.peaks() == []
}

test "a peak with fewer floats than points doesn't agree" {
  (center, verdict) = each((0.5, Verdict.too_few_hits), (0.0, Verdict.agree))
  var rng = random.new(1)
  peaks = [named(1, center, 1e-15)]
  found = integrate_with_peaks(
    x => normal(x, center, 1e-15),
    [(-1.0, 1.0)],
    peaks,
    10_000,
    edit rng,
    no_learning,
  )
  expect found.verdict == verdict
}

test "it takes 1,000 measuring points to agree with peaks too" {
  (budget, verdict) = each((999, Verdict.too_few_hits), (1_000, Verdict.agree))
  var rng = random.new(1)
  peaks = [named(2, 0.5, 0.1)]
  found =
    integrate_with_peaks(x => normal(x, 0.5, 0.1), square, peaks, budget, edit rng, no_learning)
  expect found.verdict == verdict
}

test "rough figures are learned, in order, inside the box and on its corner, at any scale" {
  (unit, height) = each((1.0, 1.0), (1e-140, -1e100), (1e140, 1e-300))
  truth = [(0.7, 0.05), (0.3, 0.001), (0.0, 0.01)]
  peaks = [(0.6, 0.1), (0.301, 0.0005), (0.0, 0.02)].map(
    ((position, width)) => named(2, position * unit, width * unit)
  )
  var rng = random.new(1)
  found = integrate_with_peaks(
    x => {
      height * math.sum_of(truth, ((center, width)) => normal(x.map(t => t / unit), center, width))
    },
    [(0.0, unit); 2],
    peaks,
    30_000,
    edit rng,
  )

  expect found.verdict == :agree and is_right(found, 2.25 * height * unit * unit)
  for at, (center, width) in truth {
    Peak { position, widths } = found.peaks()[at]
    expect position.all(t => (t / unit).is_near(center, 0.3 * width))
    expect widths.all(w => (w / unit).is_near(width, 0.2 * width))
  }
}

test "a peak's tilt is learned, even where it runs out of the box" {
  var rng = random.new(1)
  found = integrate_with_peaks(
    x => normal([x[0] + x[1]], 1.0, 0.01),
    square,
    [named(2, 0.5, 0.3)],
    20_000,
    edit rng,
  )
  expect found.verdict == :agree and is_right(found, 1.0 - 0.02 / tau.sqrt())
  expect found.standard_error < 0.01
}

test "a larger peak gets more of the points" {
  var rng = random.new(1), calls = 0, hits = [0; 2]
  _ = integrate_with_peaks(
    x => {
      calls += 1
      for at, center in [0.3, 0.7] {
        hits[at] += Int(calls > 10_000 and x.all(t => t.is_near(center, 0.05)))
      }

      normal(x, 0.3, 0.01) + 9.0 * normal(x, 0.7, 0.01)
    },
    square,
    [named(2, 0.3, 0.01), named(2, 0.7, 0.01)],
    20_000,
    edit rng,
  )

  expect hits[1] > 3 * hits[0]
}

test "every round samples a peak where it was named, whatever was seen, and so does a reused grid" {
  height = each(0.0, 1.0)
  peaks = [named(2, 0.3, 0.1), named(2, 0.6, 1e-6)]
  var rng = random.new(1), grid = integrate_with_peaks(_ => 1.0, square, peaks, 240, edit rng).grid
  for _ in 0..2 {
    var calls = 0, hits = [0; 20]
    grid = integrate_from(x => {
      hits[calls / 400] += Int(x.all(t => t.is_near(0.6, 1e-5)))
      calls += 1
      height * normal(x, 0.3, 0.1)
    }, grid, 8_000, edit rng).grid

    expect hits.all(count => count >= 400 / 20 / 2) and grid.named_peaks() == peaks
  }
}

test "a peak that learning never saw still counts" {
  var rng = random.new(1), calls = 0
  found = integrate_with_peaks(
    x => {
      calls += 1
      normal(x, 0.3, 0.05) + if calls > 10_000 { normal(x, 0.7, 0.05) } else { 0.0 }
    },
    [(0.0, 1.0); 6],
    [named(6, 0.3, 0.05), named(6, 0.7, 0.05)],
    20_000,
    edit rng,
  )

  expect found.verdict == :agree and is_right(found, 2.0) and found.standard_error < 0.04
}

test "the grid finds a peak that wasn't named, even a narrower one" {
  width = each(0.05, 0.025)
  var rng = random.new(1)
  found = integrate_with_peaks(
    x => normal(x, 0.3, 0.05) + normal(x, 0.7, width),
    [(0.0, 1.0); 4],
    [named(4, 0.3, 0.05)],
    20_000,
    edit rng,
  )
  expect found.verdict == :agree and is_right(found, 2.0) and found.standard_error < 0.02
}

test "a rough peak that the points haven't reached doesn't hide behind one that they have" {
  rough = each(named(12, 0.31, 0.005), named(12, 0.32, 0.02))
  height = each(1.0, -1e-250, 1e250)
  var rng = random.new(each(1, 2, 3))
  found = integrate_with_peaks(
    x => height * (normal(x, 0.3, 0.01) + normal(x, 0.7, 0.01)),
    [(0.0, 1.0); 12],
    [named(12, 0.7, 0.01), rough],
    1_000,
    edit rng,
    no_learning,
  )
  expect found.verdict == :too_few_hits
}

test "a thin ridge that's named exactly isn't lost beside another peak" {
  var rng = random.new(1)
  found = integrate_with_peaks(
    x => normal(x, 0.3, 0.03, 0.999) + normal(x, 0.7, 0.03),
    [(0.0, 1.0); 8],
    [named(8, 0.3, 0.03), named(8, 0.7, 0.03)],
    100_000,
    edit rng,
  )
  expect found.verdict != :agree or is_right(found, 2.0)
}

test "nor is it lost on a flat background" {
  var rng = random.new(each(1, 2, 3))
  found = integrate_with_peaks(
    x => 1.0 + normal(x, 0.3, 0.01, 0.999),
    [(0.0, 1.0); 8],
    [named(8, 0.3, 0.01)],
    4_000,
    edit rng,
  )
  expect found.verdict != :agree or is_right(found, 2.0)
}

test "nor is most of it lost when learning has only found its middle" {
  var rng = random.new(each(1, 2, 3))
  found = integrate_with_peaks(
    x => 0.1 * normal(x, 0.3, 0.004, 0.985) + normal(x, 0.7, 0.03),
    [(0.0, 1.0); 12],
    [named(12, 0.3, 0.004), named(12, 0.7, 0.03)],
    26_000,
    edit rng,
  )
  expect found.verdict != :agree or is_right(found, 1.1)
}

test "a spike that's named at its tip isn't called there, or taken for a ridge that was missed" {
  var rng = random.new(each(1, 2, 3))
  found = integrate_with_peaks(
    x => 1.0 / math.sum_of(x, t => (t - 0.5).powi(2)).sqrt(),
    [(0.0, 1.0); 3],
    [named(3, 0.5, 0.2)],
    10_000,
    edit rng,
  )
  expect found.verdict == :agree and is_right(found, 2.380077)
}

test "nor is a mild or a slanted one, even in two measuring rounds" {
  (power, slant, width) = (each(0.2, 0.5, 1.0), each(0.0, 0.9, -0.9), each(0.01, 0.2))
  var rng = random.new(1)
  found = integrate_with_peaks(
    x => (math.dot(x, x) + slant * x[0] * x[1]).pow(-power / 2.0),
    [(-0.5, 0.5); 3],
    [named(3, 0.0, width)],
    20_000,
    edit rng,
    Options { learning_rounds: 2, measuring_rounds: 2 },
  )
  expect found.verdict == :agree
}

test "a named peak isn't called on the diagonal, where a function may be infinite too" {
  var rng = random.new(each(1, 2, 3))
  _ = integrate_with_peaks(
    x => {
      expect not x[0].is_near(x[1], 1e-8)
      (x[0] - x[1]).abs().pow(-0.2)
    },
    square,
    [named(2, 0.5, 0.01)],
    1_000,
    edit rng,
    no_learning,
  )
}

test "the random walk's integral comes out right, though it rounds to infinity near its tips" {
  tips: List<List<F64>> = [[0.0, 0.0, 0.0], [pi, pi, 0.0], [pi, 0.0, pi], [0.0, pi, pi]]
  var rng = random.new(1)
  found = integrate_with_peaks(
    x => 1.0 / (pi.powi(3) * (1.0 - x[0].cos() * x[1].cos() * x[2].cos())),
    [(0.0, pi); 3],
    tips.map(position => Peak { position, widths: [0.01; 3] }),
    100_000,
    edit rng,
  )
  expect found.verdict == :agree and is_right(found, 1.393204)
}

// How far the point is from the tip on the axis where that's most, as a share of the side.
fn sides_from(tip: [F64], point: [F64], box: [(F64, F64)]) -> F64 {
  var most = 0.0
  for axis, (low, high) in box {
    most = max(most, (point[axis] - tip[axis]).abs() / (high - low))
  }

  most
}

// Each side has a size of its own. A tip may be on a face, or nearly so, and a width is from a
// ten-thousandth of its side to ten sides.
test "no run calls a spike where it rounds to infinity, in any box and wherever it's named" {
  var rng = random.new(each(0..100))
  var box = List<(F64, F64)>(), peak = named(0, 0.0, 0.0)
  for _ in 0..2 + rng.below(6) {
    side = 10.0.powi(rng.below(41) - 20)
    low = side * [0.0, -0.5, -1.0, 30.0][rng.below(4)]
    box.push((low, low + side))
    peak.position.push(low + side * [0.0, 1.0, 1e-8, 1.0 - 1e-8, 0.5, rng.float()][rng.below(6)])
    peak.widths.push(side * 10.0.powi(rng.below(6) - 4))
  }

  options = Options { learning_rounds: 2 * rng.below(2), measuring_rounds: 2 + rng.below(4) }
  var grid = integrate_with_peaks(_ => 1.0, box, [peak], 100, edit rng, no_learning).grid
  for _ in 0..2 {
    grid = integrate_from(x => {
      distance = sides_from(peak.position, x, box)
      expect distance > 4e-8
      1.0 / distance
    }, grid, 300, edit rng, options).grid
  }
}

test "a wrong peak where the function is flat, faint or 0 doesn't keep a run from agreeing" {
  (background, width) = each((1.0, 0.05), (0.0, 0.05), (0.0, 0.001))
  peaks = [named(4, 0.3, width), named(4, 0.9, 0.01)]
  var rng = random.new(1)
  found = integrate_with_peaks(
    x => background + normal(x, 0.3, width),
    [(0.0, 1.0); 4],
    peaks,
    10_000,
    edit rng,
    no_learning,
  )
  expect found.verdict == :agree and is_right(found, background + 1.0)
}

test "a peak on a corner isn't taken for a steep edge when it has few points" {
  var agreed = 0
  for seed in 1..=20 {
    var rng = random.new(seed)
    found = integrate_with_peaks(
      x => normal(x, 0.0, 0.01),
      [(0.0, 1.0); 8],
      [named(8, 0.0, 0.01)],
      2_000,
      edit rng,
    )
    agreed += Int(found.verdict == :agree and is_right(found, 1.0 / 256.0))
  }

  expect agreed >= 18
}

fn never_called(_point: [F64]) -> F64 { panic("the function was called") }

test "the first bad peak is refused, after the box and before the budget" {
  good = named(2, 0.5, 0.1)
  bad = each(
    Peak { ..good, position: [0.5, 0.5, 0.5] },
    Peak { ..good, widths: [0.1] },
    Peak { ..good, position: [0.5, each(1.5, -5e-324, F64.nan())] },
    Peak { ..good, widths: [0.1, each(0.0, -1.0, F64.infinity(), F64.nan())] },
  )
  budget = each(0, 100_000)
  var rng = random.new(1)
  peaks = [good, bad, bad]
  expect integrate_with_peaks(never_called, square, peaks, budget, edit rng) fails BadPeak {
    index: 1,
  }

  flat = [(0.0, 1.0), (0.5, 0.5)]
  expect integrate_with_peaks(never_called, flat, peaks, budget, edit rng) fails BadBox.bad_axis(1)
}

expect "{BadPeak { index: 1 }}"
  == "peak 1 needs a position in the box, and a finite width above 0, on each axis"

test "each peak raises the least budget by five points a round" {
  peaks = [named(2, 0.5, 0.1), named(2, 0.2, 0.1)]
  var rng = random.new(1)
  expect integrate_with_peaks(
    never_called,
    square,
    peaks,
    each(39, 239),
    edit rng,
  ) fails BudgetTooSmall { needed: 240 }
  expect integrate_with_peaks(x => x[0], square, peaks, 240, edit rng).evaluations == 240
}

test "a least budget that no Int can hold is refused too" {
  var rng = random.new(1)
  peaks = List.filled(100, named(2, 0.5, 0.1))
  options = Options { learning_rounds: 1 << 55 }
  expect integrate_with_peaks(
    never_called,
    square,
    peaks,
    1_000,
    edit rng,
    options,
  ) fails BudgetTooSmall { .. }
}

test "a value that isn't finite stops the run at a peak too" {
  var rng = random.new(1), last = List<F64>()
  _ = integrate_with_peaks(
    x => {
      expect last.is_empty()
      if not x[0].is_near(0.3, 1e-8) { return 1.0 }
      last = x
      F64.nan()
    },
    square,
    [named(2, 0.3, 1e-9)],
    2_000,
    edit rng,
  ) catch NotFinite(e) {
    expect e.point == last and e.value.is_nan()
    return
  }

  panic("the run should have stopped")
}

test "it does so at any call, a scout's included" {
  bad_call = each(1..=200)
  var rng = random.new(1), calls = 0, last = List<F64>()
  _ = integrate_with_peaks(
    x => {
      calls += 1
      last = x
      if calls == bad_call { F64.nan() } else { 1.0 }
    },
    square,
    [named(2, 0.5, 0.1)],
    200,
    edit rng,
    Options { learning_rounds: 0, measuring_rounds: 2 },
  ) catch NotFinite(e) {
    expect calls == bad_call and e.point == last and e.value.is_nan()
    return
  }

  panic("the run should have stopped")
}

type Finite = F64 where it.is_finite()
type Width = F64 where it.is_finite() and it > 0.0
type Values = List<Finite> where 1 <= it.size <= 20

// Sorted, an axis's three numbers are its low end, a peak's position and its high end.
type Sides = List<([Finite; 3], Width)> where 1 <= it.size <= 3

test "any peak in any box is sampled strictly inside it, within the budget, for a finite answer" (
  sides: Sides,
  values: Values,
  spare_budget: u8,
  seed: Int,
) {
  places = sides.map(side => side.0.sorted())
  box = places.map(three => (F64(three[0]), F64(three[2])))
  peak = Peak {
    position: places.map(three => F64(three[1])),
    widths: sides.map(side => F64(side.1)),
  }

  budget = 72 + 4 * Int(spare_budget)
  options = Options { learning_rounds: each(0, 4), measuring_rounds: 2 }
  var rng = random.new(seed), calls = 0
  found = integrate_with_peaks(
    x => {
      for axis, (low, high) in box { expect low < x[axis] < high }
      calls += 1
      values[calls % values.size]
    },
    box,
    [peak, peak],
    budget,
    edit rng,
    options,
  ) catch e {
    expect e is BadBox(_) | Overflow(_)
    return
  }

  expect calls <= budget and calls == found.evaluations
  expect found.integral.is_finite() and found.standard_error.is_finite()
  expect found.grid.named_peaks() == [peak, peak]
}
