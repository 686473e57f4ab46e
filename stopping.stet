// Decides whether a run with a wanted error can stop before its last round.
//
// The verdict's limits were set for one look at a run. A run that looks after every round would
// stop whenever luck took it just inside them, which is also when it has missed the most. So it
// doesn't stop on a narrow agreement. bench/honesty.stet checks the limits for that.

import ./evidence { Evidence }
import ./progress { Progress }
import ./summary { summarize }
import ./tally { Round }
import ./verdict { has_sound_error }

// An agreement is narrow if over this many standard errors may have been missed.
const narrow_missed_errors = 0.5

// It's also narrow if one point's error is over this many times the integral of |f|, and the tail
// index is over this.
const narrow_point_error = 1.0
const narrow_tail_index = 0.25

// Where f drops to 0, a sliver of it may lie in a wide bin, which a few rounds can all miss. That
// only matters if the error is under this many points' share of the integral of |f|.
const sliver_points = 5.0
const rounds_to_find_a_sliver = 8

pub fn can_stop(
  wanted_error: F64,
  rounds: [Round],
  evidence: Evidence,
  edit progress: Progress,
) -> Bool {
  if rounds.size < 2 { return false }

  progress.catch_up(rounds)
  (error, relative_error) = (progress.standard_error(), progress.relative_error())
  is_promising = error / progress.integral().abs() <= wanted_error
    and not progress.clearly_disagrees()
    and has_sound_error(relative_error, evidence)
  if not is_promising { return false }

  if is_narrow(rounds.size, relative_error, evidence.missed() / error, evidence) { return false }

  // An overflow is left for the end of the run to report, as it is with no wanted error.
  found = summarize(rounds, evidence) catch _ { return false }
  found.meets(wanted_error)
}

// The relative error is the standard error over the integral of |f|.
fn is_narrow(rounds: Size, relative_error: F64, missed_errors: F64, evidence: Evidence) -> Bool {
  points = F64(evidence.points)
  missed_errors > narrow_missed_errors
    or (relative_error * points.sqrt() > narrow_point_error
      and evidence.tail_index() > narrow_tail_index)
    or (evidence.drops_to_zero()
      and relative_error * points < sliver_points
      and rounds < rounds_to_find_a_sliver)
}
