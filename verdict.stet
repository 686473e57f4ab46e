// Every reason to refuse a run. NOTES.md has the formulas behind them.

import ./evidence { Evidence }
import ./grid { Grid }
import ./plan { Plan }
import ./tail { most_noisy_tail_index, most_tail_index }

// With `too_few_hits`, a part of the integral rests on a handful of points, or on none. Such rounds
// tend to agree, since their errors are huge or since all of them miss the same part.
pub type Verdict = agree | disagree | too_few_hits

// What the measuring rounds found together.
pub data Pooled {
  // The largest of the rounds' integrals and errors. The next three are in this unit.
  unit: F64,

  integral: F64,
  error: F64,
  magnitude: F64,

  consistency: F64,
}

// Rounds with honest errors score less than this in one run out of a hundred.
const least_consistency = 0.01

// A good grid leaves nearly all the variance in a few of its bins. Fewer measuring points than this
// can miss those bins altogether, and then report far too small an error.
const least_measuring_points = 1_000

// An error of this share of the integral of |f| is what a hundred equal hits would give.
const most_relative_error = 0.1

// A run is noisy if one point's error is over this many times the integral of |f|.
const most_quiet_error = 2.0

// How many standard errors may have been missed. It's half of what would mislead, since the
// estimate of that is rough.
const most_missed_errors = 2.5

pub fn verdict_for(pooled: Pooled, evidence: Evidence) -> Verdict {
  if pooled.consistency < least_consistency { return :disagree }

  found_only_zeros = pooled.unit == 0.0
  is_refused = found_only_zeros
    or not has_sound_error(pooled.error / pooled.magnitude, evidence)
    or evidence.missed() / pooled.unit > most_missed_errors * pooled.error

  if is_refused { :too_few_hits } else { :agree }
}

// Whether the points were good enough to give a standard error. These checks are the quick ones, so
// stopping.stet makes them first. The relative error is that error over the integral of |f|.
pub fn has_sound_error(relative_error: F64, evidence: Evidence) -> Bool {
  evidence.points >= least_measuring_points
    and relative_error <= most_relative_error
    and not runs_out_of_floats(evidence.grid, evidence.points)
    and has_light_tail(relative_error, evidence)
}

fn has_light_tail(relative_error: F64, evidence: Evidence) -> Bool {
  // A peak that fits well would make the run look quiet, however badly the rest of it fits.
  has_peaks = not evidence.grid.targets.is_empty()
  is_noisy = has_peaks or relative_error * F64(evidence.points).sqrt() > most_quiet_error
  evidence.tail_index() <= if is_noisy { most_noisy_tail_index } else { most_tail_index }
}

// Points that share a float see nothing of what lies between floats. Their values tie as well,
// which makes even the heaviest tail look light.
fn runs_out_of_floats(grid: Grid, points: Size) -> Bool {
  if grid.axes.any(axis => axis.runs_out_of_floats(points)) { return true }
  if grid.targets.is_empty() { return false }

  (bells, plan) = (grid.bells(), Plan.new(grid, points))
  bells.ids().any(id => bells.of(id).runs_out_of_floats(plan.bells.of(id)))
}
