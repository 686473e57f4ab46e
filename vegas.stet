// Estimates integrals in many dimensions by learning where to sample.

pub module

import random { Rng }
import ./evidence { Evidence }
import ./grid
import ./peak
import ./peak_survey { PeakSurvey, first_masses }
import ./plan { Plan, least_box_points, least_round_size }
import ./progress { Progress }
import ./sampling { sample_round }
import ./scouts { Scouts }
import ./stopping { can_stop }
import ./strata { Strata, least_points }
import ./summary { Summary, summarize }
import ./survey { Survey }
import ./tally { Tally }
import ./verdict

pub type Grid = grid.Grid
pub type Peak = peak.Peak
pub type BadBox = grid.BadBox
pub type BadPeak = peak.BadPeak
pub type NotFinite = sampling.NotFinite
pub type Overflow = summary.Overflow
pub type Round = tally.Round
pub type Verdict = verdict.Verdict

// It takes two rounds to tell whether they agree.
pub type MeasuringRounds = Size where it >= 2
pub type CellCount = Size where it >= 1

// A share of the integral's absolute value, so 0.01 is one percent.
pub type WantedError = F64 where it.is_finite() and it > 0.0

// The budget is split evenly among all the rounds.
pub data Options {
  // The first rounds, which only reshape the grid. Their values are left out of the estimate.
  learning_rounds: Size = 10,

  // The rounds that make up the estimate. With a wanted error, fewer may be run.
  measuring_rounds: MeasuringRounds = 10,

  // The most cells that the box is cut into, at about 60 bytes each. 1 turns stratification off.
  max_cells: CellCount = 1 << 20,

  // The run stops early once its measuring rounds agree, with a standard error within this.
  wanted_error: WantedError? = none,
}

pub data Estimate {
  integral: F64,
  standard_error: F64,

  // The chance, from 0 to 1, that rounds with honest errors would differ as much as these did.
  consistency: F64,

  // This is :disagree if the consistency is under 0.01, and the error is then not to be trusted.
  // Otherwise it's :too_few_hits if the measuring rounds had under 1,000 points in all, if the
  // function was always 0, if the error is over a tenth of the integral of |f|, if the largest
  // weighted values show a heavy tail, if a bin or a peak had more points than floats, if too much
  // lies beside a face of the box, at a steep corner or in a background that the points left out,
  // or if a named peak was seen too poorly or only in part (see README.md). Each may mean that
  // more of the integral was missed than the error says.
  verdict: Verdict,

  // What each measuring round found. The integral is their mean.
  rounds: List<Round>,

  // How many times the function was called.
  evaluations: Int,

  // The grid that the measuring rounds used, which `integrate_from` can start from.
  grid: Grid,

  // Whether there was a wanted error, the verdict is :agree and the standard error is within it.
  met_wanted_error: Bool = false,
}

// The learned position and widths of each named peak, in the order that they were named.
pub fn Estimate.peaks(self) -> List<Peak> { @grid.learned_peaks() }

// The budget doesn't allow two points in each round, and five more for each named peak, so there
// could be no standard error.
pub data BudgetTooSmall { needed: Int }

pub BudgetTooSmall is Shown {
  fn text(self) -> Text { "the budget has to be at least {@needed} evaluations" }
}

// Whether the run spent its whole budget, but for less than one call a round.
spec fn spends(found: Estimate, budget: Int, options: Options) -> Bool {
  found.evaluations > budget - (options.learning_rounds + options.measuring_rounds)
}

// Estimates the integral of f over a box, which has a (low, high) pair for each axis. It calls f
// at most `budget` times, and only strictly inside the box. If f fails, so does this.
pub fn integrate<E>(
  f: fn([F64]) -> F64 fails E,
  box: [(F64, F64)],
  budget: Int,
  edit rng: Rng,
  options: Options = Options {},
) -> Estimate fails BadBox | BudgetTooSmall | NotFinite | Overflow | E {
  claim sampling.evaluate.calls.size <= max(budget, 0) except [f]
  claim if succeeds { sampling.evaluate.calls.size == result.evaluations } except [f]
  claim if succeeds and options.wanted_error is none { spends(result, budget, options) }
  claim if succeeds { result.grid.spans(box) }

  integrate_from(f, Grid.uniform(box), budget, edit rng, options)
}

// Like `integrate`, but it's told roughly where the peaks are. A position may be off by a width on
// each axis, and a width by a factor of two. The result's `peaks` says what was learned of them.
pub fn integrate_with_peaks<E>(
  f: fn([F64]) -> F64 fails E,
  box: [(F64, F64)],
  peaks: [Peak],
  budget: Int,
  edit rng: Rng,
  options: Options = Options {},
) -> Estimate fails BadBox | BadPeak | BudgetTooSmall | NotFinite | Overflow | E {
  claim sampling.evaluate.calls.size <= max(budget, 0) except [f]
  claim if succeeds { sampling.evaluate.calls.size == result.evaluations } except [f]
  claim if succeeds and options.wanted_error is none { spends(result, budget, options) }
  claim if succeeds { result.grid.spans(box) and result.grid.names(peaks) }

  integrate_from(f, Grid.uniform(box).with_peaks(peaks), budget, edit rng, options)
}

// Like `integrate`, but it starts from a grid, such as one that was learned for a similar function,
// and has that grid's box and peaks. With no learning rounds, the grid is used just as it is.
pub fn integrate_from<E>(
  f: fn([F64]) -> F64 fails E,
  start: Grid,
  budget: Int,
  edit rng: Rng,
  options: Options = Options {},
) -> Estimate fails BudgetTooSmall | NotFinite | Overflow | E {
  claim sampling.evaluate.calls.size <= max(budget, 0) except [f]
  claim if succeeds { sampling.evaluate.calls.size == result.evaluations } except [f]
  claim if succeeds { sampling.evaluate never failed } except [f]
  claim if succeeds {
    result.grid.has_box_of(start) and 2 <= result.rounds.size <= options.measuring_rounds
  }

  // Only a wanted error that was met can cut a run short.
  claim if succeeds {
    result.rounds.size == options.measuring_rounds or result.met_wanted_error
  }

  claim if succeeds {
    result.met_wanted_error
      == (options.wanted_error is some(wanted)
        and result.verdict == :agree
        and result.standard_error / result.integral.abs() <= wanted)
  }

  // No peak is dropped, whatever the function gave.
  claim if succeeds { result.grid.has_peaks_of(start) }

  // The estimate comes from the rounds after the learning ones, and from nothing else.
  claim if succeeds {
    identical(
      result.rounds.map(round => some(round)),
      sample_round.calls[options.learning_rounds..].map(call => call.result),
    )
  } except [f]

  // Each of those rounds sampled by the grid that's returned.
  claim learn.calls.size <= 1 except [f]
  claim before sample_round(_, used) {
    sample_round.calls.size < options.learning_rounds
      or (last learn returned learned_grid and identical(used, learned_grid))
  } except [f]

  claim if succeeds {
    last learn returned learned_grid and identical(result.grid, learned_grid)
  } except [f]

  claim if succeeds and options.learning_rounds == 0 { identical(result.grid, start) }

  // The verdict also looks at the evidence, which is given no value during learning.
  claim before Evidence.add(_, _, _) { learn returned _ } except [f]

  // And by the end, it has had every value of the measuring rounds.
  spec per_round = budget / (options.learning_rounds + options.measuring_rounds)

  claim if succeeds {
    last summarize(_, seen) returned _ and seen.points == result.rounds.size * per_round
  } except [f]

  // The rounds keep their size, however many are run.
  claim if succeeds {
    result.evaluations == (options.learning_rounds + result.rounds.size) * per_round
  }

  claim if succeeds and options.wanted_error is none { spends(result, budget, options) }

  // The result's numbers and its verdict are those of these rounds, with this evidence and grid.
  claim if succeeds {
    last summarize(_, seen) returned _
      and identical(seen.grid, result.grid)
      and identical(summarize(result.rounds, seen), Summary {
        integral: result.integral,
        standard_error: result.standard_error,
        consistency: result.consistency,
        verdict: result.verdict,
      })
  } except [f]

  round_count = options.learning_rounds + options.measuring_rounds
  needed = least_round_size(start.targets.size).checked_mul(round_count)
    else fail BudgetTooSmall { needed: Int.max_value() }

  if budget < needed { fail BudgetTooSmall { needed } }
  round_size = budget / round_count

  // The cells have to do with the fewest points that the peaks may leave them.
  most_cells = least_box_points(round_size, start.targets.size) / (2 * least_points)
  var cells = Strata.new(start.dimensions(), round_size, min(most_cells, options.max_cells))
  learned = learn(f, start, options.learning_rounds, edit cells, edit rng)
  var rounds = List<Round>(), evidence = Evidence.new(learned), progress = Progress.new()
  for done in 0..options.measuring_rounds {
    invariant sampling.evaluate.calls.size == (options.learning_rounds + done) * round_size
    invariant sample_round.calls.size == options.learning_rounds + done
    invariant evidence.points == done * round_size
    invariant identical(
      rounds.map(round => some(round)),
      sample_round.calls[options.learning_rounds..].map(call => call.result),
    )

    scouts = Scouts.for_measuring(learned, done)
    rounds.push(measure(f, learned, scouts, edit cells, edit rng, edit evidence))
    if options.wanted_error is some(wanted) and can_stop(wanted, rounds, evidence, edit progress) {
      break
    }
  }

  found = summarize(rounds, evidence)
  Summary { integral, standard_error, consistency, verdict } = found
  evaluations = round_size * (options.learning_rounds + rounds.size)
  met_wanted_error = options.wanted_error is some(wanted) and found.meets(wanted)
  Estimate {
    integral,
    standard_error,
    consistency,
    verdict,
    rounds,
    evaluations,
    grid: learned,
    met_wanted_error,
  }
}

// Finer bins follow a function more closely, but each needs a few points to be judged by. Under
// 25 are too few to hold both a peak and the steps in width that lead away from it.
fn bins_for(round_size: Int) -> Int { (round_size / 10).clamp(25, 1000) }

// How many bins an axis may always spend on those steps. It takes three at each foot of a peak.
// With fewer, the foot ends up in one wide bin, where every round misses it alike.
const spare_bins = 6

// Runs the learning rounds. What they found of the integral goes no further than this function.
fn learn<E>(
  f: fn([F64]) -> F64 fails E,
  start: Grid,
  rounds: Size,
  edit cells: Strata,
  edit rng: Rng,
) -> Grid fails NotFinite | E {
  claim cells.round_size == old cells.round_size
  claim sampling.evaluate.calls.size <= rounds * old cells.round_size except [f]
  claim if succeeds { sampling.evaluate.calls.size == rounds * cells.round_size } except [f]
  claim if succeeds { sampling.evaluate never failed } except [f]
  claim before sample_round(_, _) { sample_round.calls.size < rounds } except [f]
  claim if succeeds { sample_round.calls.size == rounds } except [f]
  claim if succeeds { result.has_box_of(start) and result.has_peaks_of(start) }

  if rounds == 0 { return start }

  var current = start.with_bins(bins_for(cells.round_size)), masses = first_masses(start)
  scouts = Scouts.for_learning()
  for done in 0..rounds {
    // A round never changes the box, or the size of the next round.
    invariant cells.round_size == old cells.round_size and current.has_box_of(start)
    invariant sampling.evaluate.calls.size == done * cells.round_size

    // Nor does it change the peaks as they were named.
    invariant current.has_peaks_of(start)

    // Each pass is one round, so the measuring rounds are those that come after these.
    invariant sample_round.calls.size == done

    var survey = Survey.new(current)
    var peak_survey = PeakSurvey.new(current, Plan.new(current, cells.round_size))
    _ = sample_round(f, current, scouts, edit cells, edit rng, (sample, value, share) => {
      if start.targets.is_empty() { return survey.add(sample.bins, value, share) }

      peak_survey.add(sample, value)
      if sample.origin is :cell {
        survey.add(sample.bins, value.times(peak_survey.unexplained_share(sample)), share)
      }
    })

    refitted = peak_survey.improve(edit masses)
    current = survey.improve(refitted, spare_bins)
  }

  current
}

// Runs a round that counts.
fn measure<E>(
  f: fn([F64]) -> F64 fails E,
  fixed: Grid,
  scouts: Scouts,
  edit cells: Strata,
  edit rng: Rng,
  edit evidence: Evidence,
) -> Round fails NotFinite | E {
  claim cells.round_size == old cells.round_size

  // The evidence is given each value that the round adds up, once.
  claim before Evidence.add(so_far, _, _) {
    so_far.points + 1 == old evidence.points + sampling.evaluate.calls.size
  } except [f]

  claim before Evidence.add(_, _, given) {
    last Tally.add(_, counted) returned _ and identical(given, counted)
  } except [f]

  claim if succeeds { Evidence.add.calls.size == sampling.evaluate.calls.size } except [f]
  claim if succeeds {
    evidence.points == old evidence.points + Evidence.add.calls.size
  } except [f]

  claim if succeeds {
    evidence.points == old evidence.points + sampling.evaluate.calls.size
  } except [f]

  claim if succeeds { sampling.evaluate.calls.size == cells.round_size } except [f]

  sample_round(f, fixed, scouts, edit cells, edit rng, (sample, value, _) => {
    evidence.add(sample, value)
  })
}
