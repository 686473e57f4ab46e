// A run whose rounds agree has an error that covers the truth. bench/honesty.stet counts how often
// that fails, over many seeds and functions.

import math { tau }
import random
import vegas { Estimate, NotFinite, Options, Verdict, integrate, integrate_from }
import ../bench/common/normal { normal }

fn is_misleading(found: Estimate, exact: F64) -> Bool {
  found.verdict == :agree and not found.integral.is_near(exact, 5.0 * found.standard_error)
}

test "a correlated peak doesn't mislead" {
  var rng = random.new(1)
  found = integrate(x => normal(x, 0.0, 1.0, 0.9), [(-6.0, 6.0); 8], 100_000, edit rng)
  expect not is_misleading(found, 1.0)
}

test "a steep edge doesn't mislead" {
  var rng = random.new(2)
  expect not is_misleading(integrate(x => x[0].pow(-0.9), [(0.0, 1.0); 2], 100_000, edit rng), 10.0)
}

test "a steep edge doesn't mislead once the grid has had the time to follow it" {
  var rng = random.new(56)
  options = Options { learning_rounds: 30 }
  found = integrate(x => x[0].pow(-0.9), [(0.0, 1.0); 2], 100_000, edit rng, options)
  expect not is_misleading(found, 10.0)
}

test "a steep edge at 1 doesn't mislead, although the floats run out there" {
  var rng = random.new(23)
  found = integrate(x => (1.0 - x[0]).pow(-0.9), [(0.0, 1.0)], 100_000, edit rng)
  expect not is_misleading(found, 10.0)
}

test "a steep edge doesn't mislead when its points crowd onto the last float of a roomy bin" {
  var rng = random.new(7)
  found = integrate(x => (1.0 - x[0]).pow(-0.8), [(0.0, 1.0)], 1_000_000, edit rng)
  expect not is_misleading(found, 5.0)
}

test "an infinite integral doesn't agree because the floats run out" {
  var rng = random.new(75)
  expect integrate(x => 1.0 / (1.0 - x[0]), [(0.0, 1.0)], 100_000, edit rng).verdict != :agree
}

test "a run can land on the tip of a spike inside the box, and then stops" {
  var rng = random.new(1)
  _ = integrate(
    x => (x[0] - 0.3).abs().pow(-0.8),
    [(0.0, 1.0)],
    1_000_000,
    edit rng,
  ) catch NotFinite(e) {
    expect e.point == [0.3] and e.value == F64.infinity()
    return
  }

  panic("the run should have stopped")
}

test "a side that holds only a few floats doesn't mislead" {
  var rng = random.new(each(1, 2, 3))
  found = integrate(x => (x[0] - 1e15).powi(8), [(1e15, 1e15 + 1.0)], 100_000, edit rng)
  expect not is_misleading(found, 1.0 / 9.0)
}

test "a side that's far from 0 agrees while it has floats enough" {
  var rng = random.new(1)
  found = integrate(x => (x[0] - 1.8e9).powi(2), [(1.8e9, 1.8e9 + 1.0)], 100_000, edit rng)
  expect found.verdict == :agree and not is_misleading(found, 1.0 / 3.0)
}

test "a function that only decays from a face isn't taken for a steep edge" {
  var rng = random.new(each(1, 2, 3))
  found = integrate(x => 500.0 * (-500.0 * x[0]).exp(), [(0.0, 1.0); 12], 20_000, edit rng)
  expect found.verdict == :agree and not is_misleading(found, 1.0)
}

test "short rounds don't mislead on a decay" {
  (budget, options) = each(
    (1_000, Options {}),
    (2_000, Options {}),
    (5_000, Options { learning_rounds: 40 }),
    (11_000, Options { measuring_rounds: 100 }),
  )
  var rng = random.new(each(1, 2, 3))
  found = integrate(x => (-5_000.0 * x[0]).exp(), [(0.0, 1.0); 2], budget, edit rng, options)
  expect not is_misleading(found, 0.0002)
}

test "short rounds don't mislead on a narrow bell" {
  budget = each(1_000, 2_000, 5_000)
  var rng = random.new(each(1, 2, 3))
  found = integrate(x => (-(x[0] - 0.37).powi(2) / 2e-6).exp(), [(0.0, 1.0)], budget, edit rng)
  expect not is_misleading(found, 0.001 * tau.sqrt())
}

test "a grid that was learned in short rounds doesn't mislead when it's reused" {
  var rng = random.new(each(1, 2, 3))
  cheap = integrate(x => (-50_000.0 * x[0]).exp(), [(0.0, 1.0); 2], 2_000, edit rng).grid
  options = Options { learning_rounds: 0 }
  again = integrate_from(x => (-50_000.0 * x[0]).exp(), cheap, 100_000, edit rng, options)
  expect not is_misleading(again, 0.00002)
}

test "a few points don't mislead on a grid that was learned well" {
  var rng = random.new(1)
  good = integrate(x => (-500.0 * x[0]).exp(), [(0.0, 1.0); 2], 100_000, edit rng).grid
  options = Options { learning_rounds: 0, measuring_rounds: 2 }
  for _ in 0..20 {
    again = integrate_from(x => (-500.0 * x[0]).exp(), good, 40, edit rng, options)
    expect not is_misleading(again, 0.002)
  }
}

test "a jump that lies just inside a cell doesn't mislead" {
  (jump, seed, learning_rounds) = each((0.3137, 66, 10), (0.50001, 1, 0))
  var rng = random.new(seed)
  options = Options { learning_rounds }
  found = integrate(x => F64(Int(x[0] < jump)), [(0.0, 1.0)], 100_000, edit rng, options)
  expect not is_misleading(found, jump)
}

test "a step doesn't mislead in two measuring rounds, whichever side of it goes unseen" {
  var rng = random.new(each(10, 12))
  options = Options { measuring_rounds: 2 }
  found = integrate(x => F64(Int(x[0] < 0.93)), [(0.0, 1.0)], 100_000, edit rng, options)
  expect not is_misleading(found, 0.93)
}

test "a flat background under a bell isn't left out" {
  (seed, options) = each((3, Options {}), (2, Options { wanted_error: 0.01 }))
  var rng = random.new(seed)
  found = integrate(x => 0.1 + normal(x, 0.37, 0.05), [(0.0, 1.0); 6], 100_000, edit rng, options)
  expect not is_misleading(found, 1.1)
}

test "a steep corner doesn't mislead" {
  (power, exact, seed, options) =
    each((1.8, 5.320635, 2, Options {}), (1.9, 10.313628, 1, Options { wanted_error: 0.01 }))
  var rng = random.new(seed)
  found = integrate(x => (x[0] + x[1]).pow(-power), [(0.0, 1.0); 2], 100_000, edit rng, options)
  expect not is_misleading(found, exact)
}

test "a run that's refused for its tail still has its numbers and its grid" {
  var rng = random.new(each(1, 2, 3))
  found = integrate(x => x[0].pow(-0.9), [(0.0, 1.0)], 20_000, edit rng)
  expect found.verdict == :too_few_hits and found.rounds.size == 10
  expect found.integral.is_near(math.sum_of(found.rounds, round => round.integral) / 10.0, 1e-12)
  expect found.standard_error > 0.0 and found.grid.edges()[0][1] < 1e-6

  options = Options { learning_rounds: 0 }
  again = integrate_from(x => x[0].pow(-0.9), found.grid, 10_000, edit rng, options)
  expect again.verdict == if again.consistency < 0.01 { :disagree } else { :too_few_hits }
}

test "a heavy tail in the learning rounds doesn't count against the verdict" {
  var rng = random.new(1), calls = 0
  found = integrate(x => {
    calls += 1
    if calls <= 1_000 { 1e9 * x[0].pow(-0.9) } else { 7.0 }
  }, [(0.0, 1.0); 2], 20_000, edit rng)

  expect found.verdict == :agree and not is_misleading(found, 7.0)
}

test "every measured value counts toward the tail, whichever round it's in" {
  // 100 calls in a row give this size, and the rest give 1, so the index is its logarithm. With
  // even one of them left out, the index would be under 0.63 for both.
  (size, verdict) = each((1.88, Verdict.too_few_hits), (1.87, Verdict.agree))
  first = each(0, 4_950, 9_900)
  learning_rounds = each(0, 2)
  var rng = random.new(1), call = -1_000 * learning_rounds - 1
  found = integrate(
    _ => {
      call += 1
      sign = if call < 0 { 0.0 } else if call % 2 == 0 { 1.0 } else { -1.0 }
      sign * if first <= call < first + 100 { size } else { 1.0 }
    },
    [(0.0, 1.0)],
    10_000 + 1_000 * learning_rounds,
    edit rng,
    Options { learning_rounds, max_cells: 1 },
  )

  expect found.verdict == verdict
}

test "an integral near the smallest F64 doesn't agree with an error of 0" {
  // The integral is 1.3 times this power of two, which an F64 has only a few bits for.
  exponent = each(-1_060, -1_065, -1_070, -1_074)
  var rng = random.new(each(1, 2, 3))
  box = [(0.0, 1.0), (0.0, 1.0.ldexp(-500))]
  found = integrate(x => (1.3 * (x[0] + 0.5)).ldexp(exponent + 500), box, 20_000, edit rng)
  error = found.standard_error.ldexp(-exponent)
  expect error > 0.0 and found.integral.ldexp(-exponent).is_near(1.3, 5.0 * error)
}

test "an integral that's too small for an F64 is 0, with too few hits" {
  var rng = random.new(1)
  found = integrate(_ => 1e-200, [(0.0, 1e-200)], 2_000, edit rng)
  expect found.integral == 0.0 and found.verdict == :too_few_hits
}

test "a run with too few hits doesn't agree because the integral of |f| overflows" {
  // About 80 points land in the two strips. At the larger scale each strip's integral is over half
  // of the largest F64, but they cancel.
  scale = each(1.0, F64.max_value())
  var rng = random.new(each(1, 2, 3))
  options = Options { learning_rounds: 0, measuring_rounds: 2, max_cells: 1 }
  found = integrate(
    x => {
      if x[0] < 0.02 { scale } else if x[0] > 0.98 { -scale } else { 0.0 }
    },
    [(0.0, 1.0), (0.0, 40.0)],
    2_000,
    edit rng,
    options,
  )

  expect found.verdict == :too_few_hits
}
