// Integrates functions whose peaks were named, rightly, roughly or wrongly. This exits with 1 if
// too many of any one trial's runs mislead, or too few agree with a small error. Its argument is
// the number of seeds.

import bytes
import cores
import json
import random { Rng }
import vegas { Estimate, Grid, Options }
import ./common/runner { Bench, exit_code, report, score_of, seeds_from_arguments }
import ./common/draw { any_between, any_count }
import ./common/score { Limits, Score, is_precise, usually }
import ./common/shape { Shape, bell }
import ./common/trial { Saved, Trial, cube, named }

const drawn_trials = 40
const precise = Limits { least_precise: usually }

// The function is the sum of the shapes, over the unit cube. Each peak has a position and a width.
fn trial_of(dimensions: Size, shapes: [Shape], peaks: [(F64, F64)], exact: F64) -> Trial {
  terms = shapes.map(shape => (1.0, shape))
  Trial { box: cube(dimensions), terms, peaks: named(dimensions, peaks), exact }
}

fn correlated(dimensions: Size, r: F64) -> Trial {
  trial = trial_of(dimensions, [:normal(0.0, 1.0, r)], [(0.0, 1.0)], 1.0)
  Trial { ..trial, box: cube(dimensions, (-6.0, 6.0)) }
}

// Whether each learned position is within half a width, and each width within a factor of 1.5.
fn has_learned(trial: Trial, found: Estimate) -> Bool {
  for at, peak in found.peaks() {
    :normal(center, width, _) = trial.terms[at].1 else panic("each peak has its term")
    is_close = peak.position.all(t => t.is_near(center, width / 2.0))
      and peak.widths.all(w => width / 1.5 <= w <= width * 1.5)
    if not is_close { return false }
  }

  true
}

// A run only counts as precise here if it also learned its peaks.
fn learns(bench: Bench, title: Str, trial: Trial) -> Bool {
  runs = bench.runs(trial)
  learned = runs.count(
    run => run is some(found) and is_precise(found, trial.exact) and has_learned(trial, found)
  )
  report(title, Score { ..score_of(runs, trial.exact), precise: learned }, precise)
}

fn run_from(grid: Grid, trial: Trial, seed: Int) -> Estimate {
  var rng = random.new(seed)
  vegas.integrate_from(x => trial.value(x), grid, 20_000, edit rng, Options { learning_rounds: 0 })
}

fn holds_when_saved(bench: Bench, title: Str, trial: Trial) -> Bool {
  runs = cores.map(bench.all_seeds(), seed => {
    saved = Saved { grid: trial.run(seed).grid }
    found = run_from(saved.grid, trial, seed)
    for read_back in [
      json.try_decode<Saved>(json.encode(saved)),
      bytes.try_decode<Saved>(bytes.encode(saved)),
    ] {
      again = run_from((read_back else panic("a saved grid was refused")).grid, trial, seed)
      if again.rounds != found.rounds { panic("saving a grid changed its numbers") }
    }

    some(found)
  })

  report(title, score_of(runs, trial.exact), precise)
}

fn with_any_budget(trial: Trial, edit rng: Rng) -> Trial {
  budget = any_count(2_000.0, 30_000.0, edit rng)
  Trial { ..trial, budget, options: Options { learning_rounds: [0, 2, 10][rng.below(3)] } }
}

// Each is named exactly, or as roughly as is allowed.
fn any_bells(edit rng: Rng) -> Trial {
  count = 2 + rng.below(4)
  var bells = List<Shape>(), peaks = List<(F64, F64)>()
  for at in 0..count {
    (center, width) = ((F64(at) + 0.5) / F64(count), any_between(1e-5, 0.015, edit rng))
    (shift, factor) = [(0.0, 1.0), (0.0, 1.0), (1.0, 0.5), (-2.0, 2.0)][rng.below(4)]
    bells.push(bell(center, width))
    peaks.push((center + shift * width, factor * width))
  }

  trial = trial_of(1 + rng.below(12), bells, peaks, F64(count))
  with_any_budget(trial, edit rng)
}

fn any_wrong_peak(edit rng: Rng) -> Trial {
  power = 0.7 + 0.25 * rng.float()
  (shape, exact) = match rng.below(4) {
    0 => (Shape.flat, 1.0)
    1 => (Shape.edge(0, power), 1.0 / (1.0 - power))
    2 => (bell(0.37, any_between(0.001, 0.05, edit rng)), 1.0)
    else => (Shape.normal(0.5, 0.07, 1.0 - any_between(0.01, 0.5, edit rng)), 1.0)
  }

  position = if rng.below(3) == 0 { 0.0 } else { rng.float() }
  width = any_between(1e-7, 10.0, edit rng)
  trial = trial_of(1 + rng.below(6), [shape], [(position, width)], exact)
  with_any_budget(trial, edit rng)
}

fn main() -> u8 {
  bench = Bench { seeds: seeds_from_arguments() }
  two = trial_of(6, [bell(0.3, 0.05), bell(0.7, 0.05)], [(0.3, 0.05), (0.7, 0.05)], 2.0)
  rough = trial_of(6, [bell(0.3, 0.001), bell(0.7, 0.05)], [(0.301, 0.0005), (0.65, 0.1)], 2.0)
  row = List.filled_by(20, at => (0.025 + 0.05 * F64(at), 0.002))
  twenty = trial_of(4, row.map(((center, width)) => bell(center, width)), row, 20.0)
  corner = trial_of(4, [bell(0.0, 0.01)], [(0.0, 0.01)], 0.0625)
  wrong = trial_of(4, [bell(0.37, 0.05)], [(0.9, 0.001)], 1.0)
  flat = trial_of(4, [:flat], [(0.0, 0.01), (0.0, 0.01), (0.5, 10.0)], 1.0)
  edge = trial_of(2, [:edge(0, 0.9)], [(0.0, 0.1)], 10.0)
  hurried_edge = Trial {
    ..trial_of(2, [:edge(0, 0.84)], [(0.2, 0.33)], 6.25),
    budget: 30_000,
    options: Options { measuring_rounds: 50, wanted_error: 0.007 },
  }

  exit_code([
    bench.holds("two bells", two, precise),
    bench.holds("twenty bells", twenty, precise),
    learns(bench, "two bells, named roughly", rough),
    learns(bench, "N(8, 0.5)", correlated(8, 0.5)),
    learns(bench, "N(8, 0.9)", correlated(8, 0.9)),
    learns(bench, "N(4, 0.99)", correlated(4, 0.99)),
    learns(bench, "N(12, 0.3)", correlated(12, 0.3)),
    bench.holds(
      "two bells, one hidden from learning",
      Trial { ..two, hidden_calls: 50_000 },
      precise,
    ),
    bench.holds("two bells, one named", Trial { ..two, peaks: two.peaks[..1] }, precise),
    learns(bench, "a bell on a corner", corner),
    bench.holds("a constant, with three peaks named", flat, precise),
    bench.holds("a bell, named in the wrong place", wrong, precise),
    bench.holds("x^-0.9, named as a peak", edge),
    bench.holds("x^-0.84, a wrong peak and a wanted error", hurried_edge),
    holds_when_saved(bench, "two bells, from a saved grid", two),
    holds_when_saved(bench, "N(8, 0.9), from a saved grid", correlated(8, 0.9)),
    bench.kind_holds("any bells, all named", drawn_trials, any_bells),
    bench.kind_holds("any wrong peak", drawn_trials, any_wrong_peak),
  ])
}
