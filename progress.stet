// Keeps running sums of the measuring rounds. A summary goes over every round, so making one after
// each would take time with the square of their number. These sums say when one is worth making.

import ./summary { least_error }
import ./tally { Round }

// A weighted mean and the weighted squares of the deviations from it, by Welford's method.
type Spread { weight: F64 = 0.0, mean: F64 = 0.0, squares: F64 = 0.0 }

fn Spread.add(edit self, value: F64, weight: F64) {
  (deviation, share) = (value - @mean, weight / (@weight + weight))
  @squares += @weight * share * deviation * deviation
  @mean += share * deviation
  @weight += weight
}

pub type Progress {
  rounds: Size = 0,

  // The sums are in this unit. No round's integral or error is over twice as large.
  unit: F64 = least_error,

  evenly: Spread = Spread {},
  by_precision: Spread = Spread {},
  variances: F64 = 0.0,
  magnitudes: F64 = 0.0,
}

pub fn Progress.new() -> Progress { Progress {} }

// Takes in the new ones among these, which are all the rounds so far.
pub fn Progress.catch_up(edit self, rounds: [Round]) {
  while @rounds < rounds.size {
    round = rounds[@rounds]
    size = max(round.integral.abs(), round.standard_error)

    // The unit at least doubles, so the sums seldom have to start again.
    if size > 2.0 * @unit { self = Progress { unit: size } } else { @add(round) }
  }
}

fn Progress.add(edit self, round: Round) {
  (integral, error) = (round.integral / @unit, round.standard_error / @unit)
  @rounds += 1
  @evenly.add(integral, 1.0)
  @by_precision.add(integral, 1.0 / max(error, 2.0 * F64.epsilon()).powi(2))
  @variances += error * error
  @magnitudes += min(round.magnitude, F64.max_value()) / @unit
}

// It's taken a little low, so that rounding doesn't put it over the summary's.
fn Progress.scaled_error(self) -> F64 {
  count = F64(@rounds)
  0.999_999 * (max(@variances / count, @evenly.squares / (count - 1.0)) / count).sqrt()
}

pub fn Progress.integral(self) -> F64 { @evenly.mean * @unit }

pub fn Progress.standard_error(self) -> F64 { max(@scaled_error() * @unit, least_error) }

// The standard error over the integral of |f|.
pub fn Progress.relative_error(self) -> F64 {
  max(@scaled_error(), least_error / @unit) / (@magnitudes / F64(@rounds))
}

// Whether the consistency is clearly under 0.01. By Wilson and Hilferty, the cube root of
// chi-squared over its degrees is nearly normal, and 0.01 is 2.33 standard deviations out.
pub fn Progress.clearly_disagrees(self) -> Bool {
  degrees = F64(@rounds - 1)
  variance = 2.0 / (9.0 * degrees)
  @by_precision.squares > degrees * (1.0 - variance + 2.35 * variance.sqrt()).powi(3)
}
