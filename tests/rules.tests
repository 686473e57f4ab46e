// The rules in NOTES.md, as a user of the package sees them.

import math
import random
import vegas { BadBox, BudgetTooSmall, NotFinite, Options, Overflow, Verdict, integrate }

const square = [(0.0, 1.0); 2]

test "x * y is integrated over a rectangle" {
  var rng = random.new(1)
  found = integrate(x => x[0] * x[1], [(0.0, 2.0), (-1.0, 3.0)], 10_000, edit rng)
  expect found.integral.is_near(8.0, 4.0 * found.standard_error) and found.standard_error < 0.2
}

test "the function is never called more often than the budget allows" (budget: i8, seed: Int) {
  var rng = random.new(seed), calls = 0
  found = integrate(x => {
    calls += 1
    x[0]
  }, square, budget, edit rng) catch BudgetTooSmall(e) {
    expect budget < e.needed and calls == 0
    return
  }

  expect calls <= budget and calls == found.evaluations
}

test "a value that isn't finite stops the run, and its point is reported" {
  bad = each(F64.nan(), F64.infinity(), -F64.infinity())
  bad_call = each(1, 150, 400)
  var rng = random.new(1), points = List<List<F64>>()
  _ = integrate(x => {
    points.push(x)
    if points.size == bad_call { bad } else { x[0] }
  }, square, 400, edit rng) catch NotFinite(e) {
    expect points.size == bad_call and e.point == points[bad_call - 1]
    expect e.value.bits() == bad.bits()
    return
  }

  panic("the run should have stopped")
}

expect "{NotFinite { point: [0.5, 2.0], value: F64.nan() }}" == "the function gave NaN at [0.5, 2]"

data Canceled {}

test "the function's own failure stops the run" {
  var rng = random.new(1), calls = 0
  expect integrate(x => {
    calls += 1
    if calls == 70 { fail Canceled {} }
    x[0]
  }, square, 400, edit rng) fails Canceled {}

  expect calls == 70
}

test "any box is refused, or sampled strictly inside" (low: F64, high: F64, seed: Int) {
  var rng = random.new(seed)
  _ = integrate(
    x => {
      expect low < x[1] < high
      if x[1] < low / 2.0 + high / 2.0 { 0.5 } else { 0.0 }
    },
    [(0.0, 1.0), (low, high)],
    200,
    edit rng,
  ) catch BadBox(e) {
    expect e == :bad_axis(1)
    expect not (low.nextafter(F64.infinity()) < high and (high - low).is_finite())
  }
}

test "a function that drifts from round to round is reported" {
  var rng = random.new(1), calls = 0
  found = integrate(x => {
    calls += 1
    x[0] + F64(calls) / 4_000.0
  }, square, 4_000, edit rng)

  expect found.verdict == :disagree and found.consistency < 1e-6
}

test "a peak that no point lands on isn't reported as agreement" {
  var rng = random.new(1)
  found = integrate(x => if x[0] < 1e-12 { 1e12 } else { 0.0 }, square, 2_000, edit rng)
  expect found.verdict == :too_few_hits and found.integral == 0.0
}

test "an integral that's too large for an F64 fails" {
  var rng = random.new(1)
  expect integrate(_ => 1e300, [(0.0, 1e10)], 1_000, edit rng) fails Overflow {}
}

test "what the learning rounds saw is left out of the estimate" {
  var rng = random.new(1), calls = 0
  options = Options { learning_rounds: 3, measuring_rounds: 2 }
  found = integrate(_ => {
    calls += 1
    if calls <= 3_000 { 1e9 } else { 7.0 }
  }, square, 5_000, edit rng, options)

  expect found.integral.is_near(7.0, 1e-10) and found.rounds.size == 2
}

test "a stretch where nothing was seen in learning is still sampled" {
  var rng = random.new(1), calls = 0
  found = integrate(x => {
    calls += 1
    is_counted = if calls <= 30_000 { x[0] < 0.01 } else { x[0] > 0.5 }
    if is_counted { 1.0 } else { 0.0 }
  }, [(0.0, 1.0)], 60_000, edit rng)

  expect found.integral.is_near(0.5, 4.0 * found.standard_error) and found.standard_error < 0.05
}

test "a noisy part of the box gets extra points, and every cell gets some" {
  var rng = random.new(1), hits = [0; 4], calls = 0
  options = Options { learning_rounds: 0, max_cells: 4 }
  _ = integrate(x => {
    quarter = Int(x[0] >= 0.5) + 2 * Int(x[1] >= 0.5)
    calls += 1
    if calls > 400 { hits[quarter] += 1 }  // The first round has nothing to go by.
    if quarter == 2 { x[0] } else { 5.0 }
  }, square, 4_000, edit rng, options)

  expect hits[2] > 3_000 and hits.all(count => count >= 9 * 20)
}

test "a peak that the grid didn't have time to reach isn't reported as agreement" {
  var rng = random.new(each(0..5))
  found = integrate(
    x => {
      (-math.sum_of(x, coordinate => (coordinate - 0.5).powi(2)) / 0.002).exp()
    },
    [(0.0, 1.0); 8],
    2_000,
    edit rng,
    Options { learning_rounds: 1 },
  )

  expect found.verdict != :agree
}

test "an integral that cancels to 0 can still agree" {
  var rng = random.new(1)
  found = integrate(x => x[0] - x[1], square, 2_000, edit rng)
  expect found.verdict == :agree and found.integral.is_near(0.0, 4.0 * found.standard_error)
}

type Finite = F64 where it.is_finite()
type Values = List<Finite> where 1 <= it.size <= 20
type Sides = List<(Finite, Finite)> where 1 <= it.size <= 3
type FewRounds = Int where 0 <= it <= 4

test "any finite values over any box give a finite answer, or overflow" (
  values: Values,
  sides: Sides,
  learning_rounds: FewRounds,
  spare_budget: u8,
  seed: Int,
) {
  box = sides.map(((a, b)) => (min(a, b), max(a, b)))
  options = Options { learning_rounds, measuring_rounds: 2 }
  var rng = random.new(seed), calls = 0
  found = integrate(
    _ => {
      calls += 1
      values[calls % values.size]
    },
    box,
    12 + Int(spare_budget),
    edit rng,
    options,
  ) catch e {
    expect e is BadBox(_) | Overflow(_)
    return
  }

  expect found.integral.is_finite() and found.standard_error.is_finite()
  expect 0.0 <= found.consistency <= 1.0 and found.standard_error >= 0.0
}

test "it takes 1,000 measuring points to agree, and fewer still give the numbers and the grid" {
  (enough, options) = each(
    (2_000, Options {}),
    (1_000, Options { learning_rounds: 0 }),
    (5_000, Options { learning_rounds: 40 }),
    (4_342, Options { measuring_rounds: 3 }),
  )
  (budget, verdict) = each((enough, Verdict.agree), (enough - 1, Verdict.too_few_hits))
  var rng = random.new(1)
  found = integrate(x => x[0] + x[1], square, budget, edit rng, options)
  expect found.verdict == verdict and found.grid.box() == square
  expect found.integral.is_near(1.0, 4.0 * found.standard_error) and found.standard_error < 0.01
}

test "the smallest budget is two points for each round" {
  var rng = random.new(1)
  expect integrate(x => x[0], square, 39, edit rng) fails BudgetTooSmall { needed: 40 }
  expect integrate(x => x[0], square, 40, edit rng).evaluations == 40
  expect integrate(x => x[0], [], 39, edit rng) fails BadBox.no_axes
}

expect "{BudgetTooSmall { needed: 40 }}" == "the budget has to be at least 40 evaluations"

test "a seed repeats a run exactly, and the run advances the generator" (seed: Int) {
  var rng = random.new(seed), same = random.new(seed)
  first = integrate(x => x[0] * x[1], square, 400, edit rng)
  repeated = integrate(x => x[0] * x[1], square, 400, edit same)
  expect repeated.rounds == first.rounds and repeated.grid.edges() == first.grid.edges()
  expect integrate(x => x[0] * x[1], square, 400, edit rng).rounds != first.rounds
}

test "learning makes a bin for every ten points in a round, from 25 to 1,000" {
  (round_size, bins) = each((2, 25), (259, 25), (260, 26), (9_999, 999), (10_010, 1_000))
  var rng = random.new(1)
  options = Options { learning_rounds: 1, measuring_rounds: 2 }
  found = integrate(x => x[0], square, 3 * round_size, edit rng, options)
  expect found.grid.edges().map(edges => edges.size - 1) == [bins, bins]
}

test "a round's error is at least 64 epsilons of what it added up" {
  var rng = random.new(1)
  found = integrate(_ => -4.0, square, 400, edit rng, Options { learning_rounds: 0 })
  for round in found.rounds { expect round.standard_error == 64.0 * F64.epsilon() * 4.0 }
}

expect "{Overflow {}}" == "the integral or its error is too large for an F64"
