// Bad peaks, budgets that are too small for the peaks, and bad or extreme values.

import random
import vegas {
  BadBox, BadPeak, BudgetTooSmall, NotFinite, Options, Overflow, Peak, integrate_with_peaks,
}
import ./helpers { named, square }

fn never_called(_point: [F64]) -> F64 { panic("the function was called") }

test "the first bad peak is refused, after the box and before the budget" {
  good = named(2, 0.5, 0.1)
  bad = each(
    Peak { ..good, position: [0.5, 0.5, 0.5] },
    Peak { ..good, widths: [0.1] },
    Peak { ..good, position: [0.5, each(1.5, -5e-324, F64.nan())] },
    Peak { ..good, widths: [0.1, each(0.0, -1.0, F64.infinity(), F64.nan())] },
  )
  budget = each(0, 100_000)
  var rng = random.new(1)
  peaks = [good, bad, bad]
  expect integrate_with_peaks(never_called, square, peaks, budget, edit rng) fails BadPeak {
    index: 1,
  }

  flat = [(0.0, 1.0), (0.5, 0.5)]
  expect integrate_with_peaks(never_called, flat, peaks, budget, edit rng) fails BadBox.bad_axis(1)
}

expect "{BadPeak { index: 1 }}"
  == "peak 1 needs a position in the box, and a finite width above 0, on each axis"

test "each peak raises the least budget by five points a round" {
  peaks = [named(2, 0.5, 0.1), named(2, 0.2, 0.1)]
  var rng = random.new(1)
  expect integrate_with_peaks(
    never_called,
    square,
    peaks,
    each(39, 239),
    edit rng,
  ) fails BudgetTooSmall { needed: 240 }
  expect integrate_with_peaks(x => x[0], square, peaks, 240, edit rng).evaluations == 240
}

test "a least budget that no Int can hold is refused too" {
  var rng = random.new(1)
  peaks = List.filled(100, named(2, 0.5, 0.1))
  options = Options { learning_rounds: 1 << 55 }
  expect integrate_with_peaks(
    never_called,
    square,
    peaks,
    1_000,
    edit rng,
    options,
  ) fails BudgetTooSmall { .. }
}

test "a value that isn't finite stops the run at a peak too" {
  var rng = random.new(1), last = List<F64>()
  _ = integrate_with_peaks(
    x => {
      expect last.is_empty()
      if not x[0].is_near(0.3, 1e-8) { return 1.0 }
      last = x
      F64.nan()
    },
    square,
    [named(2, 0.3, 1e-9)],
    2_000,
    edit rng,
  ) catch NotFinite(e) {
    expect e.point == last and e.value.is_nan()
    return
  }

  panic("the run should have stopped")
}

test "a NaN stops a run with peaks at any call, a scout's included" {
  bad_call = each(1..=200)
  var rng = random.new(1), calls = 0, last = List<F64>()
  _ = integrate_with_peaks(
    x => {
      calls += 1
      last = x
      if calls == bad_call { F64.nan() } else { 1.0 }
    },
    square,
    [named(2, 0.5, 0.1)],
    200,
    edit rng,
    Options { learning_rounds: 0, measuring_rounds: 2 },
  ) catch NotFinite(e) {
    expect calls == bad_call and e.point == last and e.value.is_nan()
    return
  }

  panic("the run should have stopped")
}

type Finite = F64 where it.is_finite()
type Width = F64 where it.is_finite() and it > 0.0
type Values = List<Finite> where 1 <= it.size <= 20

// Sorted, an axis's three numbers are its low end, a peak's position and its high end.
type Sides = List<([Finite; 3], Width)> where 1 <= it.size <= 3

test "any peak in any box is sampled strictly inside it, within the budget, for a finite answer" (
  sides: Sides,
  values: Values,
  spare_budget: u8,
  seed: Int,
) {
  places = sides.map(side => side.0.sorted())
  box = places.map(three => (F64(three[0]), F64(three[2])))
  peak = Peak {
    position: places.map(three => F64(three[1])),
    widths: sides.map(side => F64(side.1)),
  }

  budget = 72 + 4 * Int(spare_budget)
  options = Options { learning_rounds: each(0, 4), measuring_rounds: 2 }
  var rng = random.new(seed), calls = 0
  found = integrate_with_peaks(
    x => {
      for axis, (low, high) in box { expect low < x[axis] < high }
      calls += 1
      values[calls % values.size]
    },
    box,
    [peak, peak],
    budget,
    edit rng,
    options,
  ) catch e {
    expect e is BadBox(_) | Overflow(_)
    return
  }

  expect calls <= budget and calls == found.evaluations
  expect found.integral.is_finite() and found.standard_error.is_finite()
  expect found.grid.named_peaks() == [peak, peak]
}
