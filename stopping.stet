// Decides whether a run with a wanted error can stop before its last round.
//
// The verdict's limits were set for one look at a run. A run that looks after every round would
// stop whenever luck took it just inside them, which is also when it has missed the most. So it
// doesn't stop on a narrow agreement. bench/honesty.stet checks the limits for that.

import ./evidence { Evidence }
import ./progress { Progress }
import ./summary { could_agree, summarize }
import ./tally { Round }

// How many standard errors may have been missed.
const most_missed_errors = 0.5

// If one point's error is over this many times the integral of |f|, the tail has to be this light.
const most_quiet_error = 1.0
const most_noisy_tail_index = 0.25

// Where f drops to 0, a sliver of it may lie in a wide bin, which a few rounds can all miss. That
// only matters if the error is under this many points' share of the integral of |f|.
const sliver_points = 5.0
const rounds_to_find_a_sliver = 8

pub fn can_stop(
  wanted_error: F64,
  rounds: [Round],
  evidence: Evidence,
  edit progress: Progress,
) -> Bool {
  if rounds.size < 2 { return false }

  progress.catch_up(rounds)
  (error, relative_error) = (progress.standard_error(), progress.relative_error())
  is_promising = error / progress.integral().abs() <= wanted_error
    and not progress.clearly_disagrees()
    and could_agree(relative_error, evidence)
  if not is_promising { return false }

  if is_narrow(rounds.size, relative_error, evidence.missed() / error, evidence) { return false }

  // An overflow is left for the end of the run to report, as it is with no wanted error.
  found = summarize(rounds, evidence) catch _ { return false }
  found.meets(wanted_error)
}

// The relative error is the standard error over the integral of |f|.
fn is_narrow(rounds: Size, relative_error: F64, missed_errors: F64, evidence: Evidence) -> Bool {
  points = F64(evidence.points)
  missed_errors > most_missed_errors
    or (relative_error * points.sqrt() > most_quiet_error
      and evidence.tail_index() > most_noisy_tail_index)
    or (evidence.drops_to_zero()
      and relative_error * points < sliver_points
      and rounds < rounds_to_find_a_sliver)
}
