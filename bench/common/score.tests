import vegas { Grid, Verdict }

fn estimate_of(integral: F64, verdict: Verdict) -> Estimate {
  grid = Grid.uniform([(0.0, 1.0)])
  Estimate {
    integral,
    standard_error: 1.0,
    consistency: 1.0,
    verdict,
    rounds: [],
    evaluations: 0,
    grid,
  }
}

test "a run only misleads if it agrees, and is over five errors out" {
  (integral, verdict) = (each(-5.1, -4.9, 4.9, 5.1), each(Verdict.all))
  expect misleads(estimate_of(integral, verdict), 0.0)
    == (verdict == :agree and integral.abs() > 5.0)
}

test "one run in twenty may mislead, and none may fail" {
  (misleading, failed) = (each(0, 1, 2), each(0, 1))
  var score = Score {}
  for _ in 0..failed { score.add_failure() }
  for at in 0..20 - failed {
    score.add(estimate_of(if at < misleading { 9.0 } else { 0.0 }, :agree), 0.0)
  }

  expect score.is_within(easy) == (misleading <= 1 and failed == 0)
}

expect Score { runs: 20, agreed: 18 }.is_within(easy)
expect not Score { runs: 20, agreed: 17 }.is_within(easy)

test "a typical error counts the runs that were refused too" {
  var score = Score {}
  score.add(estimate_of(2.0, :agree), 2.0)
  score.add(estimate_of(4.0, :too_few_hits), 2.0)
  expect score.is_within(Limits { allowed_error: 0.71 })
  expect not score.is_within(Limits { allowed_error: 0.7 })
}
