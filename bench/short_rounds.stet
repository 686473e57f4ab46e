// Integrates plain decays and bells with small budgets and short rounds, and reuses their grids.
// This exits with 1 if too many of any one trial's runs mislead, or too few agree.

import math { tau }
import random { Rng }
import vegas { Options }
import ./common/draw { any_between, any_count }
import ./common/runner { Bench, exit_code }
import ./common/score { Limits, easy }
import ./common/trial { Reuse, Trial, cube }

const bench = Bench {}
const drawn_trials = 50

fn decay(rate: F64, dimensions: Size, axis: Size) -> Trial {
  exact = (1.0 - (-rate).exp()) / rate
  Trial { box: cube(dimensions), terms: [(1.0, :decay_along(axis, rate))], exact }
}

// It has to be at least ten widths from either end.
fn bell(center: F64, width: F64, dimensions: Size, axis: Size) -> Trial {
  exact = width * tau.sqrt()
  Trial { box: cube(dimensions), terms: [(1.0, :bell_along(axis, center, width))], exact }
}

fn seldom_misleads(trial: Trial, limits: Limits = Limits {}) -> Bool {
  bench.holds("{trial}", trial, limits)
}

// Returns a budget and its options.
fn any_plan(most_points: F64, learning_rounds: Size, edit rng: Rng) -> (Int, Options) {
  points = any_count(2.0, most_points, edit rng)
  measuring_rounds = any_count(2.0, 30.0, edit rng)
  (points * (learning_rounds + measuring_rounds), Options { learning_rounds, measuring_rounds })
}

fn any_reuse(most_points: F64, learning_rounds: Size, edit rng: Rng) -> Reuse {
  (budget, options) = any_plan(most_points, learning_rounds, edit rng)
  Reuse { saved_as: :edges, budget, options }
}

fn any_short_run(edit rng: Rng) -> Trial {
  width = any_between(1e-5, 0.01, edit rng)
  bell_center = if rng.below(2) == 0 { none } else { some(0.1 + 0.8 * rng.float()) }
  dimensions = 1 + rng.below(3)
  learning_rounds = rng.below(41)
  axis = rng.below(dimensions)
  (budget, options) = any_plan(2_000.0, learning_rounds, edit rng)
  trial = if bell_center is some(center) {
    bell(center, width, dimensions, axis)
  } else {
    decay(1.0 / width, dimensions, axis)
  }

  Trial { ..trial, budget, options }
}

fn any_cheap_grid_reused(edit rng: Rng) -> Trial {
  learning_rounds = rng.below(2)
  Trial { ..any_short_run(edit rng), reuse: any_reuse(10_000.0, learning_rounds, edit rng) }
}

fn any_short_run_on_a_good_grid(edit rng: Rng) -> Trial {
  options = Options { learning_rounds: 6, measuring_rounds: 2 }
  Trial { ..any_short_run(edit rng), budget: 24_000, options, reuse: any_reuse(500.0, 0, edit rng) }
}

fn any_wanted_error(edit rng: Rng) -> Trial {
  var trial = any_short_run(edit rng)
  trial.options.wanted_error = any_between(0.001, 0.1, edit rng)
  trial
}

fn decay_in_a_square(rate: F64, budget: Int, options: Options = Options {}) -> Trial {
  Trial { ..decay(rate, dimensions: 2, axis: 0), budget, options }
}

fn narrow_bell(width: F64, budget: Int) -> Trial {
  Trial { ..bell(0.37, width, dimensions: 1, axis: 0), budget }
}

fn main() -> u8 {
  reuse = Reuse { saved_as: :edges, budget: 100_000, options: Options { learning_rounds: 0 } }
  exit_code([
    seldom_misleads(decay_in_a_square(5_000.0, 1_000)),
    seldom_misleads(decay_in_a_square(5_000.0, 2_000), easy),
    seldom_misleads(decay_in_a_square(5_000.0, 10_000), easy),
    seldom_misleads(decay_in_a_square(5_000.0, 5_000, Options { learning_rounds: 40 }), easy),
    seldom_misleads(decay_in_a_square(5_000.0, 11_000, Options { measuring_rounds: 100 })),
    seldom_misleads(Trial { ..decay_in_a_square(50_000.0, 2_000), reuse }, easy),
    seldom_misleads(narrow_bell(0.001, 1_000)),
    seldom_misleads(narrow_bell(0.001, 2_000), easy),
    seldom_misleads(narrow_bell(0.001, 5_000), easy),
    seldom_misleads(narrow_bell(0.0001, 20_000), easy),
    bench.kind_holds("any short run", drawn_trials, any_short_run),
    bench.kind_holds("any cheap grid, reused", drawn_trials, any_cheap_grid_reused),
    bench.kind_holds("any short run on a good grid", drawn_trials, any_short_run_on_a_good_grid),
    bench.kind_holds("any short run with a wanted error", drawn_trials, any_wanted_error),
  ])
}
