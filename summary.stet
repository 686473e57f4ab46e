// Combines the rounds that count, into an answer and its verdict.

import math
import ./evidence { Evidence }
import ./tally { Round }
import ./verdict { Pooled, Verdict, verdict_for }

pub data Summary { integral: F64, standard_error: F64, consistency: F64, verdict: Verdict }

// This divides, since a share of an integral near 5e-324 would be rounded too coarsely.
pub fn Summary.meets(self, wanted_error: F64) -> Bool {
  @verdict == :agree and @standard_error / @integral.abs() <= wanted_error
}

// A round's integral or its error is beyond the range of F64, although each value was finite.
pub data Overflow {}

pub Overflow is Shown {
  fn text(self) -> Text { "the integral or its error is too large for an F64" }
}

// The smallest F64 above 0. An integral near that is rounded coarsely, and its error would be
// rounded to 0.
pub const least_error = 5e-324

// The evidence is from the same rounds.
pub fn summarize(rounds: [Round], evidence: Evidence) -> Summary fails Overflow {
  require rounds.size >= 2

  claim if succeeds and result.verdict == :agree { evidence.points >= 1_000 }

  pooled = pool(rounds)
  Summary {
    integral: pooled.integral * pooled.unit,
    standard_error: pooled.error * pooled.unit,
    consistency: pooled.consistency,
    verdict: verdict_for(pooled, evidence),
  }
}

fn pool(rounds: [Round]) -> Pooled fails Overflow {
  var largest = 0.0
  for round in rounds {
    largest = max(largest, max(round.integral.abs(), round.standard_error))
  }

  if not largest.is_finite() { fail Overflow {} }
  if largest == 0.0 {
    return Pooled { unit: 0.0, integral: 0.0, error: 0.0, magnitude: 0.0, consistency: 1.0 }
  }

  // Scaling keeps the squares below in range. A magnitude can overflow where its parts cancel, and
  // any error would look small beside infinity.
  scaled = rounds.map(round => Round {
    integral: round.integral / largest,
    standard_error: round.standard_error / largest,
    magnitude: min(round.magnitude, F64.max_value()) / largest,
  })

  // The rounds count equally. Weighting them by their errors would be biased, since a round that
  // misses part of a peak comes out both too low and too sure of itself.
  count = F64(rounds.size)
  mean = math.exact_sum(scaled.map(round => round.integral)) / count

  // A cell's few points can miss a jump and understate its variance, while the rounds scatter.
  reported = math.sum_of(scaled, round => round.standard_error.powi(2)) / count
  scatter = math.sum_of(scaled, round => (round.integral - mean).powi(2)) / (count - 1.0)
  error = max((max(reported, scatter) / count).sqrt(), least_error / largest)

  magnitude = math.sum_of(scaled, round => round.magnitude) / count
  consistency = chi_squared_tail(chi_squared(scaled), rounds.size - 1)
  Pooled { unit: largest, integral: mean, error, magnitude, consistency }
}

// How far the rounds are from the value that fits them best, each by its own error. Their numbers
// have been scaled to at most 1.
fn chi_squared(rounds: [Round]) -> F64 {
  best_fit =
    math.sum_of(rounds, round => round.integral * precision(round)) / math.sum_of(rounds, precision)

  math.sum_of(rounds, round => (round.integral - best_fit).powi(2) * precision(round))
}

// A round that saw only zeros has an error of 0, so it's given the rounding error of the largest.
fn precision(round: Round) -> F64 { 1.0 / max(round.standard_error, F64.epsilon()).powi(2) }

// The chance that chi-squared with this many degrees of freedom is at least `value`. This is the
// finite series of Abramowitz and Stegun 26.4.4 and 26.4.5, with each term worked out by its
// logarithm so that it holds for many degrees.
fn chi_squared_tail(value: F64, degrees: Int) -> F64 {
  half = value / 2.0
  if half == 0.0 { return 1.0 }

  var tail = if degrees % 2 == 1 { half.sqrt().erfc() } else { 0.0 }
  for twice_power in degrees % 2..degrees by 2 {
    power = F64(twice_power) / 2.0
    tail += (power * half.ln() - half - (power + 1.0).ln_gamma()).exp()
  }

  min(tail, 1.0)  // The sum can round to just over 1.
}
