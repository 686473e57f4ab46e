// The package's promises, stated for a caller who watches the function from outside. This file is
// only here for its proofs, and the package's users can't import it.

import random { Rng }
import ./axis { can_span }
import ./sampling { NotFinite }
import ./vegas {
  BadBox, BadPeak, BudgetTooSmall, Grid, Options, Peak, integrate, integrate_from,
  integrate_with_peaks,
}

pub data Canceled { reason: Int }

// Stands for any function at all. It may give any float or fail, whatever it did before.
pub port Integrand {
  value(point: [F64]) -> F64 fails Canceled
}

// There are three ways in: `integrate` with any box, `integrate_with_peaks` with any box and peaks,
// and `integrate_from` with any grid.
pub type Start = box(List<(F64, F64)>) | peaks(List<(F64, F64)>, List<Peak>) | grid(Grid)

pub data Job { start: Start, budget: Int, options: Options }

fn run(job: Job, edit rng: Rng) {
  Job { start, budget, options } = job
  _ = match start {
    :box(box) => integrate(point => Integrand.value(point), box, budget, edit rng, options)
    :peaks(box, peaks) =>
      integrate_with_peaks(point => Integrand.value(point), box, peaks, budget, edit rng, options)
    :grid(grid) => integrate_from(point => Integrand.value(point), grid, budget, edit rng, options)
  }
}

// The claims about the budget count the calls of `evaluate`, so no call may go round it. The extra
// call at the end has the counts compared once more, however the run ended. That's much quicker to
// prove than a claim about the end, and so is taking each way in by itself.
pub fn every_call_is_counted(box: [(F64, F64)], budget: Int, edit rng: Rng, options: Options) {
  claim before Integrand.value(_) { Integrand.value.calls.size == sampling.evaluate.calls.size }

  _ = integrate(point => Integrand.value(point), box, budget, edit rng, options) catch _ {}
  _ = Integrand.value([])
}

pub fn every_call_with_peaks_is_counted(
  box: [(F64, F64)],
  peaks: [Peak],
  budget: Int,
  edit rng: Rng,
  options: Options,
) {
  claim before Integrand.value(_) { Integrand.value.calls.size == sampling.evaluate.calls.size }

  _ = integrate_with_peaks(
    point => Integrand.value(point),
    box,
    peaks,
    budget,
    edit rng,
    options,
  ) catch _ {}
  _ = Integrand.value([])
}

pub fn every_call_from_a_grid_is_counted(grid: Grid, budget: Int, edit rng: Rng, options: Options) {
  claim before Integrand.value(_) { Integrand.value.calls.size == sampling.evaluate.calls.size }

  _ = integrate_from(point => Integrand.value(point), grid, budget, edit rng, options) catch _ {}
  _ = Integrand.value([])
}

// The budget's claims would also hold of a package that refused every job, or spent next to
// nothing.
pub fn the_budget_is_used(job: Job, edit rng: Rng) {
  spec rounds = job.options.learning_rounds + job.options.measuring_rounds
  spec peaks = match job.start {
    :box(_) => 0
    :peaks(_, named) => named.size
    :grid(grid) => grid.targets.size
  }

  claim if fails BudgetTooSmall(_) { job.budget < (2 + 5 * peaks) * rounds }
  claim if succeeds and job.options.wanted_error is none {
    sampling.evaluate.calls.size > job.budget - rounds
  }

  run(job, edit rng)
}

pub fn only_a_bad_box_is_refused(job: Job, edit rng: Rng) {
  claim (fails BadBox(_))
    == (job.start is :box(box) | :peaks(box, _)
      and (box.is_empty() or any side in box { not can_span(side.0, side.1) }))
  claim if fails BadBox(_) or fails BadPeak(_) or fails BudgetTooSmall(_) {
    Integrand.value never called
  }

  run(job, edit rng)
}

spec fn is_good(peak: Peak, box: [(F64, F64)]) -> Bool {
  peak.position.size == box.size
    and peak.widths.size == box.size
    and (every i, side in box { side.0 <= peak.position[i] <= side.1 })
    and every width in peak.widths { width.is_finite() and width > 0.0 }
}

pub fn only_the_first_bad_peak_is_refused(
  box: [(F64, F64)],
  peaks: [Peak],
  budget: Int,
  edit rng: Rng,
  options: Options,
) {
  claim if fails BadPeak(bad) {
    0 <= bad.index < peaks.size
      and not is_good(peaks[bad.index], box)
      and every i in 0..bad.index { is_good(peaks[i], box) }
  }

  claim fails BadBox(_) or fails BadPeak(_) or every peak in peaks { is_good(peak, box) }

  _ = integrate_with_peaks(point => Integrand.value(point), box, peaks, budget, edit rng, options)
}

spec fn is_inside(point: [F64], box: [(F64, F64)]) -> Bool {
  point.size == box.size and every i, side in box { side.0 < point[i] < side.1 }
}

pub fn every_point_is_inside(job: Job, edit rng: Rng) {
  claim before Integrand.value(point) {
    match job.start {
      :box(box) | :peaks(box, _) => is_inside(point, box)
      :grid(grid) => is_inside(point, grid.box())
    }
  }

  run(job, edit rng)
}

spec fn all_were_finite() -> Bool {
  every Integrand.value(_) returned value { value.is_finite() }
}

pub fn a_bad_value_stops_the_run(job: Job, edit rng: Rng) {
  claim before Integrand.value(_) { all_were_finite() }
  claim if fails NotFinite(report) {
    last Integrand.value(point) returned value
      and not value.is_finite()
      and identical(report.point, point)
      and identical(report.value, value)
  }

  run(job, edit rng)
}

pub fn its_own_failure_stops_the_run(job: Job, edit rng: Rng) {
  claim before Integrand.value(_) { Integrand.value never failed }
  claim if fails Canceled(passed_on) {
    any Integrand.value(_) failed own { own == passed_on }
  }

  run(job, edit rng)
}

// These two cover the run's very last call as well, which no other follows.
pub fn a_bad_value_is_a_failure(point: [F64]) {
  claim (fails NotFinite(_)) == not all_were_finite()
  claim (fails Canceled(_)) == (Integrand.value failed _)

  _ = sampling.evaluate(at => Integrand.value(at), point)
}

pub fn a_failure_gives_no_estimate(job: Job, edit rng: Rng) {
  claim if succeeds { sampling.evaluate never failed }

  run(job, edit rng)
}

// Formats save a grid's edges, so none may be learned whose edges would be refused.
pub fn any_grid_is_made_again_from_its_edges(grid: Grid) -> Grid {
  claim succeeds
    and result.axes.size == grid.axes.size
    and every i, axis in result.axes { identical(axis.edges, grid.axes[i].edges) }

  Grid.from_edges(grid.edges())
}
