// Integrates thin ridges that were named exactly. Each trial is run with no wanted error and with
// one of 0.01. This exits with 1 if too many runs mislead either way, or too few agree on an easy
// trial. Its argument is the number of seeds.

import random { Rng }
import vegas { Options }
import ./common/runner { Bench, exit_code, seeds_from_arguments }
import ./common/draw { any_between, any_count, any_sign }
import ./common/score { easy }
import ./common/shape { Shape, bell }
import ./common/trial { Trial, cube, named }

const drawn_trials = 25

fn any_rounds(edit rng: Rng) -> Options {
  Options {
    learning_rounds: [0, 2, 10, 10][rng.below(4)],
    measuring_rounds: [2, 10, 10][rng.below(3)],
  }
}

// The ridge is at 0.3, and named exactly.
fn ridge_alone(dimensions: Size, mass: F64, take ridge: Shape, width: F64) -> Trial {
  peaks = named(dimensions, [(0.3, width)])
  Trial { box: cube(dimensions), terms: [(mass, ridge)], peaks, exact: mass }
}

fn on_a_background(trial: Trial) -> Trial {
  Trial { ..trial, terms: trial.terms + [(1.0, :flat)], exact: trial.exact + 1.0 }
}

fn beside_a_bell(trial: Trial) -> Trial {
  Trial {
    ..trial,
    terms: trial.terms + [(1.0, bell(0.7, 0.03))],
    peaks: trial.peaks + named(trial.box.size, [(0.7, 0.03)]),
    exact: trial.exact + 1.0,
  }
}

fn ridge_and_bell(dimensions: Size, r: F64, width: F64 = 0.03) -> Trial {
  beside_a_bell(ridge_alone(dimensions, 1.0, :normal(0.3, width, r), width))
}

// It's alone, beside a named bell or on a flat background.
fn any_named_ridge(edit rng: Rng) -> Trial {
  (width, r) = (any_between(0.003, 0.03, edit rng), 1.0 - any_between(1e-6, 0.05, edit rng))
  mass = any_sign(edit rng) * any_between(0.02, 1.0, edit rng)
  alone = ridge_alone(2 + rng.below(11), mass, :normal(0.3, width, r), width)
  trial = Trial {
    ..alone,
    budget: any_count(3_000.0, 30_000.0, edit rng),
    options: any_rounds(edit rng),
  }

  match rng.below(5) {
    0 => trial
    1 | 2 => on_a_background(trial)
    else => beside_a_bell(trial)
  }
}

// It's beside a named bell, and about as thin as learning can find, so it's often learned in part.
fn any_barely_found_ridge(edit rng: Rng) -> Trial {
  (width, r) = (any_between(0.002, 0.03, edit rng), 1.0 - any_between(0.002, 0.02, edit rng))
  mass = any_sign(edit rng) * any_between(0.03, 1.0, edit rng)
  alone = ridge_alone(5 + rng.below(8), mass, :normal(0.3, width, r), width)
  Trial {
    ..beside_a_bell(alone),
    budget: any_count(5_000.0, 30_000.0, edit rng),
    options: Options { measuring_rounds: [2, 10, 10][rng.below(3)] },
  }
}

// It's beside a named bell, and as thin as README.md allows for its width. It runs either way.
fn any_thinnest_ridge(edit rng: Rng) -> Trial {
  width = any_between(1e-6, 0.05, edit rng)
  r = max(0.9999, 1.0 - max(1e-8, (1e-6 / width).powi(2)))
  shape: Shape = if rng.below(3) == 0 { :normal(0.3, width, r) } else { :mirrored(0.3, width, r) }
  mass = any_sign(edit rng) * any_between(0.02, 1.0, edit rng)
  alone = ridge_alone([2, 2, 3, 4, 8, 16][rng.below(6)], mass, shape, width)
  Trial {
    ..beside_a_bell(alone),
    budget: any_count(3_000.0, 15_000.0, edit rng),
    options: any_rounds(edit rng),
  }
}

fn main() -> u8 {
  bench = Bench { seeds: seeds_from_arguments(), also_hurries: true }
  narrow_ridge = ridge_alone(8, 1.0, :normal(0.3, 0.01, 0.99), 0.01)
  wrongly_named = Trial {
    box: cube(4),
    terms: [(1.0, bell(0.37, 0.05))],
    peaks: named(4, [(0.9, 0.001)]),
    exact: 1.0,
  }

  exit_code([
    bench.holds("a ridge of 0.999 and a bell in 8", ridge_and_bell(8, 0.999)),
    bench.holds("a ridge of 0.9999 and a bell in 4", ridge_and_bell(4, 0.9999)),
    bench.holds("a ridge of 0.99 and a bell in 12, at 10,000", Trial {
      ..ridge_and_bell(12, 0.99),
      budget: 10_000,
    }),
    bench.holds("a ridge of 1 - 1e-8 and a bell in 8", ridge_and_bell(8, 1.0 - 1e-8)),
    bench.holds(
      "a ridge of 0.9999 and width 1e-6, and a bell in 8",
      ridge_and_bell(8, 0.9999, 1e-6),
    ),
    bench.holds("a ridge on a background", on_a_background(narrow_ridge)),
    bench.holds("a ridge of 0.9 and a bell in 8", ridge_and_bell(8, 0.9), easy),
    bench.holds("a bell, named in the wrong place", wrongly_named, easy),
    bench.kind_holds("any ridge, named exactly", drawn_trials, any_named_ridge),
    bench.kind_holds("any that learning barely finds", drawn_trials, any_barely_found_ridge),
    bench.kind_holds("any that's as thin as may be", drawn_trials, any_thinnest_ridge),
  ])
}
