// Integrates correlated peaks, steep edges and jumps, where a part of the integral lies in places
// that are seldom sampled. This exits with 1 if too many runs mislead, or too many easy ones are
// refused.

import random { Rng }
import vegas { Options, WantedError }
import ./common/runner { Bench, exit_code, report }
import ./common/draw { any_scale, any_sign }
import ./common/score { Limits, Score }
import ./common/shape { Cut }
import ./common/trial { Trial, cube }

const bench = Bench {}

// Its variances are 1, and this is the correlation between every two axes.
fn peak(dimensions: Size, r: F64) -> Trial {
  Trial { box: cube(dimensions, (-6.0, 6.0)), terms: [(1.0, :normal(0.0, 1.0, r))], exact: 1.0 }
}

fn edge(dimensions: Size, power: F64) -> Trial {
  Trial { box: cube(dimensions), terms: [(1.0, :edge(0, power))], exact: 1.0 / (1.0 - power) }
}

// The second axis starts at `low`, which is either -1 or 0.
fn edge_in_y(low: F64) -> Trial {
  Trial { box: [(0.0, 1.0), (low, low + 1.0)], terms: [(1.0, :edge(1, 0.9))], exact: 10.0 }
}

fn cut_edge(cut: Cut, power: F64) -> Trial {
  exact = cut.kept_share / (1.0 - power)
  Trial { box: cube(cut.dimensions), terms: [(1.0, :cut_edge(cut, power))], exact }
}

fn spike(dimensions: Size, power: F64) -> Trial {
  box = [(-1.0, 1.0)] + cube(dimensions - 1)
  Trial { box, terms: [(1.0, :spike(power))], exact: 2.0 / (1.0 - power) }
}

fn step(place: F64) -> Trial {
  Trial { box: cube(1), terms: [(1.0, :step(place))], exact: place }
}

fn seldom_misleads(usual: Trial, budget: Int = 100_000, options: Options = Options {}) -> Bool {
  trial = Trial { ..usual, budget, options }
  bench.holds("{trial}", trial)
}

// Each round is then another chance to agree by luck.
fn seldom_stops_wrongly(
  trial: Trial,
  budget: Int,
  learning_rounds: Size,
  measuring_rounds: Size,
  wanted_error: WantedError,
) -> Bool {
  seldom_misleads(trial, budget, Options { learning_rounds, measuring_rounds, wanted_error })
}

// Refusing every run would mislead nobody, so the easy shapes have to keep their verdicts.
fn is_trusted(trial: Trial, least_agreed: Int, allowed_error: F64) -> Bool {
  bench.holds("{trial}", trial, Limits { most_misleading: 0, least_agreed, allowed_error })
}

// The shift is added to every coordinate.
type Drawn { trial: Trial, shift: F64 = 0.0, options: Options = Options {} }

// Each run draws its own trial and budget. It mirrors some of the axes, which makes correlations
// negative and moves an edge to the box's high side, and scales the function by any size and sign.
fn kind_seldom_misleads(title: Str, draw: fn(edit Rng) -> Drawn) -> Bool {
  var score = Score {}
  for run in 0..bench.seeds {
    var rng = random.stream(0, run)
    Drawn { trial, shift, options } = draw(edit rng)
    budget = 30_000 + rng.below(270_000)
    scale = any_scale(edit rng)
    signs = trial.box.map(_ => any_sign(edit rng))

    var box = copy trial.box, mirrored = List.filled(signs.size, 0.0)
    for axis, edit side in box {
      if signs[axis] < 0.0 { side = (-side.1, -side.0) }
      side = (side.0 + shift, side.1 + shift)
    }

    found = vegas.integrate(x => {
      for axis, edit t in mirrored { t = signs[axis] * (x[axis] - shift) }
      scale * trial.value(mirrored)
    }, box, budget, edit rng, options)

    score.add(found, scale * trial.exact)
  }

  report(title, score)
}

// Its correlation is from 0.5 to 0.995.
fn any_peak(edit rng: Rng) -> Drawn {
  Drawn { trial: peak(2 + rng.below(9), 1.0 - 0.5 * 0.01.pow(rng.float())) }
}

fn any_power(edit rng: Rng) -> F64 { 0.7 + 0.28 * rng.float() }

fn any_edge(edit rng: Rng) -> Drawn { Drawn { trial: edge(1 + rng.below(8), any_power(edit rng)) } }

// A stretch of width 1 holds from 2^52 floats there down to 8.
fn any_shift(edit rng: Rng) -> F64 { any_sign(edit rng) * 10.0.powi(rng.below(16)) }

fn any_shifted_edge(edit rng: Rng) -> Drawn {
  Drawn { ..any_edge(edit rng), shift: any_shift(edit rng) }
}

fn any_shifted_spike(edit rng: Rng) -> Drawn {
  Drawn { trial: spike(1 + rng.below(8), any_power(edit rng)), shift: any_shift(edit rng) }
}

fn any_edge_with_any_rounds(edit rng: Rng) -> Drawn {
  options = Options { learning_rounds: 10 + rng.below(41), measuring_rounds: 2 + rng.below(11) }
  Drawn { ..any_edge(edit rng), options }
}

fn any_cut_edge(edit rng: Rng) -> Drawn {
  Drawn { trial: cut_edge(Cut.all[rng.below(Cut.all.size)], 0.6 + 0.2 * rng.float()) }
}

// A jump hides most easily in one dimension, where it crosses just one cell, and in few rounds.
fn any_step(edit rng: Rng) -> Drawn {
  options = Options { learning_rounds: rng.below(11), measuring_rounds: 2 + rng.below(5) }
  Drawn { trial: step(0.01 + 0.98 * rng.float()), options }
}

fn main() -> u8 {
  exit_code([
    is_trusted(peak(8, 0.0), 94, 0.002),
    is_trusted(peak(2, 0.9), 85, 0.003),
    seldom_misleads(peak(4, 0.5)),
    seldom_misleads(peak(4, 0.8)),
    seldom_misleads(peak(3, 0.99)),
    seldom_misleads(peak(6, 0.8)),
    seldom_misleads(peak(4, 0.99)),
    seldom_misleads(peak(8, 0.9)),
    seldom_misleads(peak(8, 0.9), 1_000_000),
    seldom_misleads(edge(2, 0.9)),
    seldom_misleads(edge_in_y(0.0), options: Options { learning_rounds: 30 }),
    seldom_misleads(edge_in_y(-1.0), options: Options { learning_rounds: 30 }),
    seldom_misleads(cut_edge(:half, 0.8)),
    seldom_misleads(cut_edge(:corner, 0.8)),
    seldom_misleads(cut_edge(:half, 0.8), 2_000),
    seldom_misleads(cut_edge(:corner, 0.8), 2_000),
    kind_seldom_misleads("any correlated peak", any_peak),
    kind_seldom_misleads("any steep edge", any_edge),
    kind_seldom_misleads("any steep edge, away from 0", any_shifted_edge),
    kind_seldom_misleads("any spike, away from 0", any_shifted_spike),
    kind_seldom_misleads("any steep edge, learned longer", any_edge_with_any_rounds),
    kind_seldom_misleads("any cut edge, up to x^-0.8", any_cut_edge),
    kind_seldom_misleads("any step", any_step),
    seldom_stops_wrongly(peak(3, 0.99), 100_000, 10, 10, 0.05),
    seldom_stops_wrongly(peak(4, 0.9), 100_000, 30, 10, 0.05),
    seldom_stops_wrongly(peak(2, 0.9999), 100_000, 10, 90, 0.1),
    seldom_stops_wrongly(edge(8, 0.85), 20_000, 10, 90, 0.02),
    seldom_stops_wrongly(cut_edge(:half, 0.8), 20_000, 10, 90, 0.01),
    seldom_stops_wrongly(cut_edge(:corner, 0.8), 50_000, 2, 48, 0.1),
    seldom_stops_wrongly(step(0.7071), 100_000, 10, 10, 0.01),
    seldom_stops_wrongly(step(0.3137), 100_000, 10, 90, 0.01),
  ])
}
