import random
import ./evidence { Evidence }
import ./grid { Grid }
import ./summary { summarize }

test "the running sums follow the summary, and never look worse than it" (seed: Int) {
  var rng = random.new(seed), rounds = List<Round>(), progress = Progress.new()
  scale = [1.0, -1e300, 1e-300][rng.below(3)]
  (center, honest_share) = (5.0 * rng.float(), 0.5 + 0.5 * rng.float())
  for _ in 0..40 {
    error = scale.abs() * (0.5 + rng.float())
    integral = scale * center + error * 12.0.sqrt() * (rng.float() - 0.5)
    rounds.push(Round {
      integral,
      standard_error: honest_share * error,
      magnitude: 9.0 * scale.abs(),
    })

    progress.catch_up(rounds)
    if rounds.size < 2 { continue }

    found = summarize(rounds, Evidence.new(Grid.uniform([(0.0, 1.0)])))
    expect progress.integral().is_near(found.integral, 1e-13 * scale.abs())
    expect 0.999_99 < progress.standard_error() / found.standard_error < 1.0
    expect 0.999_99 < progress.relative_error() * 9.0 * scale.abs() / found.standard_error < 1.0
    expect if progress.clearly_disagrees() {
      found.consistency < 0.01
    } else {
      found.consistency > 0.009
    }
  }
}

test "rounds that are negligible beside a later one no longer disagree" {
  rounds = [(1e-40, 1e-42), (2e-40, 1e-42), (1.0, 1.0)].map(((integral, standard_error)) => {
    Round { integral, standard_error, magnitude: integral }
  })

  var progress = Progress.new()
  progress.catch_up(rounds[..2])
  expect progress.clearly_disagrees()
  progress.catch_up(rounds)
  expect not progress.clearly_disagrees()
}
