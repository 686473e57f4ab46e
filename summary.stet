// Combines the rounds that count, and judges whether they agree.

import math
import ./evidence { Evidence }
import ./grid { Grid }
import ./plan { Plan }
import ./tally { Round }

// With `too_few_hits`, a part of the integral rests on a handful of points, or on none. Such rounds
// tend to agree, since their errors are huge or since all of them miss the same part.
pub type Verdict = agree | disagree | too_few_hits

pub data Summary { integral: F64, standard_error: F64, consistency: F64, verdict: Verdict }

// This divides, since a share of an integral near 5e-324 would be rounded too coarsely.
pub fn Summary.meets(self, wanted_error: F64) -> Bool {
  @verdict == :agree and @standard_error / @integral.abs() <= wanted_error
}

// A round's integral or its error is beyond the range of F64, although each value was finite.
pub data Overflow {}

pub Overflow is Shown {
  fn text(self) -> Text { "the integral or its error is too large for an F64" }
}

// Rounds with honest errors score less than this in one run out of a hundred.
const least_consistency = 0.01

// A good grid leaves nearly all the variance in a few of its bins. Fewer measuring points than this
// can miss those bins altogether, and then report far too small an error.
const least_measuring_points = 1_000

// An error of this share of the integral of |f| is what a hundred equal hits would give.
const most_relative_error = 0.1

// A tail index of 1/2, as 1 / sqrt(x) has, still gives an honest error. This allows for chance in
// measuring it.
const most_tail_index = 0.63

// A run is noisy if one point's error is over this many times the integral of |f|. The grid then
// fits badly, and may have shrunk to the middle of a ridge, where the tail looks lighter than it
// is. So a noisy run has a lower limit. bench/honesty.stet and bench/calibration.stet check all
// three.
const most_quiet_error = 2.0
const most_noisy_tail_index = 0.45

// How many standard errors may have been missed. It's half of what would mislead, since the
// estimate of that is rough.
const most_missed_errors = 2.5

// The smallest F64 above 0. An integral near that is rounded coarsely, and its error would be
// rounded to 0.
pub const least_error = 5e-324

// The evidence is from the same rounds.
pub fn summarize(rounds: [Round], evidence: Evidence) -> Summary fails Overflow {
  require rounds.size >= 2

  claim if succeeds and result.verdict == :agree { evidence.points >= 1_000 }

  var largest = 0.0
  for round in rounds {
    largest = max(largest, max(round.integral.abs(), round.standard_error))
  }

  if not largest.is_finite() { fail Overflow {} }
  if largest == 0.0 {
    return Summary { integral: 0.0, standard_error: 0.0, consistency: 1.0, verdict: :too_few_hits }
  }

  // Scaling keeps the squares below in range. A magnitude can overflow where its parts cancel, and
  // any error would look small beside infinity.
  scaled = rounds.map(round => Round {
    integral: round.integral / largest,
    standard_error: round.standard_error / largest,
    magnitude: min(round.magnitude, F64.max_value()) / largest,
  })

  // The rounds count equally. Weighting them by their errors would be biased, since a round that
  // misses part of a peak comes out both too low and too sure of itself.
  count = F64(rounds.size)
  mean = math.exact_sum(scaled.map(round => round.integral)) / count

  // A cell's few points can miss a jump and understate its variance, while the rounds scatter.
  reported = math.sum_of(scaled, round => round.standard_error.powi(2)) / count
  scatter = math.sum_of(scaled, round => (round.integral - mean).powi(2)) / (count - 1.0)
  error = max((max(reported, scatter) / count).sqrt(), least_error / largest)

  magnitude = math.sum_of(scaled, round => round.magnitude) / count
  consistency = chi_squared_tail(chi_squared(scaled), rounds.size - 1)

  // Points that share a float see nothing of what lies between floats. Their values tie as well,
  // which makes even the heaviest tail look light.
  has_blind_spot = runs_out_of_floats(evidence.grid, evidence.points)
    or evidence.missed() / largest > most_missed_errors * error

  Summary {
    integral: mean * largest,
    standard_error: error * largest,
    consistency,
    verdict: verdict_for(consistency, error / magnitude, evidence, has_blind_spot),
  }
}

// Whether the verdict would be :agree, if the rounds were consistent and nothing was missed. The
// relative error is the standard error over the integral of |f|.
pub fn could_agree(relative_error: F64, evidence: Evidence) -> Bool {
  has_blind_spot = runs_out_of_floats(evidence.grid, evidence.points)
  verdict_for(1.0, relative_error, evidence, has_blind_spot) == :agree
}

fn runs_out_of_floats(grid: Grid, points: Size) -> Bool {
  if grid.axes.any(axis => axis.runs_out_of_floats(points)) { return true }
  if grid.targets.is_empty() { return false }

  (bells, plan) = (grid.bells(), Plan.new(grid, points))
  bells.ids().any(id => bells.of(id).runs_out_of_floats(plan.bells.of(id)))
}

fn verdict_for(
  consistency: F64,
  relative_error: F64,
  evidence: Evidence,
  has_blind_spot: Bool,
) -> Verdict {
  if consistency < least_consistency { return :disagree }
  if has_blind_spot or evidence.points < least_measuring_points { return :too_few_hits }

  // A peak that fits well would make the run look quiet, however badly the rest of it fits.
  has_peaks = not evidence.grid.targets.is_empty()
  is_noisy = has_peaks or relative_error * F64(evidence.points).sqrt() > most_quiet_error
  has_light_tail = evidence.tail_index()
    <= if is_noisy { most_noisy_tail_index } else { most_tail_index }
  if relative_error <= most_relative_error and has_light_tail { :agree } else { :too_few_hits }
}

// How far the rounds are from the value that fits them best, each by its own error. Their numbers
// have been scaled to at most 1.
fn chi_squared(rounds: [Round]) -> F64 {
  best_fit =
    math.sum_of(rounds, round => round.integral * precision(round)) / math.sum_of(rounds, precision)

  math.sum_of(rounds, round => (round.integral - best_fit).powi(2) * precision(round))
}

// A round that saw only zeros has an error of 0, so it's given the rounding error of the largest.
fn precision(round: Round) -> F64 { 1.0 / max(round.standard_error, F64.epsilon()).powi(2) }

// The chance that chi-squared with this many degrees of freedom is at least `value`. This is the
// finite series of Abramowitz and Stegun 26.4.4 and 26.4.5, with each term worked out by its
// logarithm so that it holds for many degrees.
fn chi_squared_tail(value: F64, degrees: Int) -> F64 {
  half = value / 2.0
  if half == 0.0 { return 1.0 }

  var tail = if degrees % 2 == 1 { half.sqrt().erfc() } else { 0.0 }
  for twice_power in degrees % 2..degrees by 2 {
    power = F64(twice_power) / 2.0
    tail += (power * half.ln() - half - (power + 1.0).ln_gamma()).exp()
  }

  min(tail, 1.0)  // The sum can round to just over 1.
}
