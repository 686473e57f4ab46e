// These also test verdict.stet, since they give `summarize` each reason to refuse a run.

import ./grid { Grid }
import ./helpers { evidence_of, plain_grid, values_with }
import ./peak { Peak }

fn evidence_with(grid: Grid, tail_index: F64 = 0.0, points: Size = 1_000) -> Evidence {
  evidence_of(grid, values_with(tail_index, points))
}

// The rounds are of a function whose parts mostly cancel, unless a magnitude is given.
fn summary_of(
  rounds: [(F64, F64)],
  magnitude: F64 = F64.max_value(),
  tail_index: F64 = 0.0,
) -> Summary {
  summarize(
    rounds.map(((integral, standard_error)) => Round { integral, standard_error, magnitude }),
    evidence_with(plain_grid(), tail_index),
  )
}

test "the tail of chi-squared matches the published critical values" {
  (value, degrees, tail) = each(
    (3.841, 1, 0.05),
    (9.210, 2, 0.01),
    (0.584, 3, 0.9),
    (21.666, 9, 0.01),
    (9.342, 10, 0.5),
    (124.342, 100, 0.05),
    (1074.679, 1000, 0.05),
    (0.0, 4, 1.0),
    (1e33, 9, 0.0),
  )

  expect chi_squared_tail(value, degrees).is_near(tail, 1e-4)
}

test "rounds count equally, whatever their errors and their scale" {
  scale = each(1.0, 1e-300, 5e306, 1e307)
  found = summary_of([(10.0 * scale, 3.0 * scale), (15.0 * scale, 4.0 * scale)], 30.0 * scale)
  expect (found.integral / scale).is_near(12.5, 1e-12)
  expect (found.standard_error / scale).is_near(2.5, 1e-12)

  // They're one standard deviation apart.
  expect found.consistency.is_near(0.3173, 1e-4)

  // At the largest scale the magnitude overflows, and the error is over a tenth of any F64.
  expect found.verdict == if scale < 1e307 { :agree } else { :too_few_hits }
}

test "rounds that are far apart disagree, and their scatter sets the error" {
  found = summary_of([(1.0, 0.01), (3.0, 0.01)])
  expect found.verdict == :disagree and found.standard_error.is_near(1.0, 1e-12)
  expect summary_of([(0.0, 0.0), (3.0, 0.0)]).verdict == :disagree
}

test "any one round that's far from the others makes them disagree" {
  stray = each(0..10)
  rounds = List.filled_by(10, at => (if at == stray { 1.05 } else { 1.0 }, 0.01))
  found = summary_of(rounds)

  // Chi-squared is 22.5, with nine degrees of freedom.
  expect found.verdict == :disagree and found.consistency.is_near(0.00742, 1e-5)
}

test "the error is judged against the mean of the rounds' magnitudes" {
  (first, second, verdict) = each((10.0, 42.0, Verdict.agree), (38.0, 10.0, Verdict.too_few_hits))
  rounds = [
    Round { integral: 5.0, standard_error: 3.0, magnitude: first },
    Round { integral: 5.0, standard_error: 4.0, magnitude: second },
  ]

  expect summarize(rounds, evidence_with(plain_grid())).verdict == verdict
}

test "the line between agreeing and disagreeing is at one in a hundred" {
  expect summary_of([(0.0, 3.0), (2.57 * 5.0, 4.0)]).verdict == :agree
  expect summary_of([(0.0, 3.0), (2.58 * 5.0, 4.0)]).verdict == :disagree
}

test "rounds that agree on an error of over a tenth of the magnitude had too few hits" {
  expect summary_of([(24.0, 3.0), (24.0, 4.0)], 24.0).verdict == :too_few_hits
  expect summary_of([(26.0, 3.0), (26.0, 4.0)], 26.0).verdict == :agree
}

test "rounds that agree had too few hits if their tail is heavy, and sooner if they're noisy" {
  // The error is 2.5, so one point's is 79, and a magnitude under 39.5 makes the run noisy.
  (magnitude, limit) = each((40.0, 0.63), (39.0, 0.45))
  rounds = [(10.0, 3.0), (10.0, 4.0)]
  light = summary_of(rounds, magnitude, limit - 0.01)
  expect light.verdict == :agree
  expect summary_of(rounds, magnitude, limit + 0.01) == Summary { ..light, verdict: :too_few_hits }
}

test "rounds that agree had too few hits if they had under 1,000 points" {
  (points, second, verdict) = each(
    (1_000, 1.0, Verdict.agree),
    (999, 1.0, Verdict.too_few_hits),
    (999, 3.0, Verdict.disagree),
  )
  rounds = [1.0, second].map(integral => Round { integral, standard_error: 0.01, magnitude: 3.0 })
  expect summarize(rounds, evidence_with(plain_grid(), points: points)).verdict == verdict
}

test "disagreeing comes before a heavy tail" {
  expect summary_of([(1.0, 0.01), (3.0, 0.01)], tail_index: 0.9).verdict == :disagree
}

test "rounds that agree had too few hits if any axis has fewer floats than points" {
  (floats, second, verdict) = each(
    (1_000.0, 1.0, Verdict.agree),
    (999.0, 1.0, Verdict.too_few_hits),
    (999.0, 3.0, Verdict.disagree),
  )
  var box = [(0.0, 1.0); 2]
  box[each(0, 1)] = (1.0, 1.0 + floats * F64.epsilon())
  rounds = [1.0, second].map(integral => Round { integral, standard_error: 0.01, magnitude: 3.0 })
  expect summarize(rounds, evidence_with(Grid.uniform(box))).verdict == verdict
}

test "rounds that agree had too few hits if over 2.5 errors were missed beside a face" {
  (errors, verdict) = each((2.49, Verdict.agree), (2.51, Verdict.too_few_hits))
  grid = plain_grid()

  // The edge has just the hundred nearest points. The rest are higher, which keeps the tail light.
  edge = List.filled_by(100, at => (F64(at) + 0.5).pow(-0.9))
  evidence = evidence_of(grid, edge + List.filled(900, 2.0))
  missed = 9.0 * 0.0005 * edge[0]
  standard_error = missed / errors * 2.0
  rounds = [Round { integral: 1e3, standard_error, magnitude: 1e3 }; 4]
  expect summarize(rounds, evidence).verdict == verdict
}

expect summary_of([(0.0, 0.0), (0.0, 0.0)], 0.0).verdict == :too_few_hits
expect summary_of([(0.0, 1.0), (0.0, 1.0)]).verdict == :agree

test "any rounds give finite numbers, unless one isn't finite" (
  first: (F64, F64),
  second: (F64, F64),
  rest: List<(F64, F64)>,
) {
  rounds = (rest + [first, second]).map(((integral, error)) => (integral, error.abs()))
  if rounds.all(((integral, error)) => integral.is_finite() and error.is_finite()) {
    found = summary_of(rounds)
    expect found.integral.is_finite() and found.standard_error.is_finite()
    expect 0.0 <= found.consistency <= 1.0
  } else {
    expect summary_of(rounds) fails Overflow {}
  }
}

test "a run with peaks has the noisy run's limit on its tail, however quiet it is" {
  (index, verdict) = each((0.44, Verdict.agree), (0.46, Verdict.too_few_hits))
  grid = plain_grid().with_peaks([Peak { position: [0.5], widths: [0.1] }])
  rounds = [Round { integral: 1.0, standard_error: 1e-6, magnitude: 1.0 }; 2]
  expect summarize(rounds, evidence_with(grid, index)).verdict == verdict
}
