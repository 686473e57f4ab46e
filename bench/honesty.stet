// Integrates correlated peaks, steep edges and jumps, where a part of the integral lies in places
// that are seldom sampled. A run is misleading if its verdict is :agree, and it's over five of its
// standard errors from the exact answer. This exits with 1 if too many are, or too many easy runs
// are refused.

import cores
import math { tau }
import random { Rng }
import vegas { Estimate, Options, WantedError }

const runs = 100
const usual_budget = 100_000
const most_misleading = 5

// A Size is the dimensions. A peak is the normal density with variances 1 and this correlation
// between every two axes, from -6 to 6. An edge is x to minus this power, over the unit cube. A
// spike is an edge with its mirror image, from -1 to 1 on the first axis, and 0 where they meet.
// A step is 1 up to this place on the first axis of the unit cube, and 0 beyond it.
// `edge_in_y` is |y|^-0.9 over a unit square, whose second axis starts at this, either -1 or 0.
// A cut edge is an edge where its cut keeps the point, and 0 elsewhere.
type Shape =
  | peak(Size, F64)
  | edge(Size, F64)
  | spike(Size, F64)
  | step(Size, F64)
  | edge_in_y(F64)
  | cut_edge(Cut, F64)

table Cut | dimensions: Size | kept_share: F64 {
  half    | 3                | 0.5
  corner  | 4                | 1.0 / 6.0
}

fn Cut.keeps(self, x: [F64]) -> Bool {
  match self {
    :half => x[1] > x[2]
    :corner => x[1] + x[2] + x[3] < 1.0
  }
}

fn Shape.box(self) -> List<(F64, F64)> {
  match self {
    :peak(dimensions, _) => List.filled(dimensions, (-6.0, 6.0))
    :edge(dimensions, _) | :step(dimensions, _) => List.filled(dimensions, (0.0, 1.0))
    :spike(dimensions, _) => List.filled_by(dimensions, axis => (-F64(Int(axis == 0)), 1.0))
    :edge_in_y(low) => [(0.0, 1.0), (low, low + 1.0)]
    :cut_edge(cut, _) => List.filled(cut.dimensions, (0.0, 1.0))
  }
}

fn Shape.value(self, x: [F64]) -> F64 {
  match self {
    :peak(_, r) => {
      along = 1.0 + F64(x.size - 1) * r
      exponent = (math.sum_of(x, t => t * t) - r * math.sum(x).powi(2) / along) / (2.0 * (1.0 - r))
      (-exponent).exp() / (tau.powi(x.size) * (1.0 - r).powi(x.size - 1) * along).sqrt()
    }
    :edge(_, power) => x[0].pow(-power)
    :spike(_, power) => if x[0] == 0.0 { 0.0 } else { x[0].abs().pow(-power) }
    :step(_, jump) => if x[0] < jump { 1.0 } else { 0.0 }
    :edge_in_y(_) => x[1].abs().pow(-0.9)
    :cut_edge(cut, power) => if cut.keeps(x) { x[0].pow(-power) } else { 0.0 }
  }
}

fn Shape.exact(self) -> F64 {
  match self {
    :peak(_, _) => 1.0
    :edge(_, power) => 1.0 / (1.0 - power)
    :spike(_, power) => 2.0 / (1.0 - power)
    :step(_, jump) => jump
    :edge_in_y(_) => 10.0
    :cut_edge(cut, power) => cut.kept_share / (1.0 - power)
  }
}

type Score { agreed: Int = 0, misleading: Int = 0, squared_errors: F64 = 0.0 }

fn Score.add(edit self, found: Estimate, exact: F64) {
  error = (found.integral - exact).abs()
  @squared_errors += (error / exact).powi(2)
  if found.verdict == :agree {
    @agreed += 1
    @misleading += Int(error > 5.0 * found.standard_error)
  }
}

// The root mean square of every run's relative error, whatever its verdict.
fn Score.typical_error(self) -> F64 { (@squared_errors / F64(runs)).sqrt() }

fn Score.print(self, title: Str) {
  error = @typical_error().to_fixed(4)
  Console.print("{title.pad_end(44)} error {error}, {@agreed} agreed, {@misleading} misleading")
}

fn score_seeds(shape: Shape, budget: Int, options: Options = Options {}) -> Score {
  estimates = cores.map(List.filled_by(runs, at => at + 1), seed => {
    var rng = random.new(seed)
    vegas.integrate(x => shape.value(x), shape.box(), budget, edit rng, options)
  })

  var score = Score {}
  for found in estimates { score.add(found, shape.exact()) }

  goal = if options.wanted_error is some(wanted) { ", to {wanted}" } else { "" }
  score.print("{shape} at {budget.with_commas()}{goal}")
  score
}

fn seldom_misleads(
  shape: Shape,
  budget: Int = usual_budget,
  options: Options = Options {},
) -> Bool {
  score_seeds(shape, budget, options).misleading <= most_misleading
}

// Each round is then another chance to agree by luck.
fn seldom_stops_wrongly(
  shape: Shape,
  budget: Int,
  learning_rounds: Size,
  measuring_rounds: Size,
  wanted_error: WantedError,
) -> Bool {
  seldom_misleads(shape, budget, Options { learning_rounds, measuring_rounds, wanted_error })
}

// Refusing every run would mislead nobody, so the easy shapes have to keep their verdicts.
fn is_trusted(shape: Shape, least_agreed: Int, allowed_error: F64) -> Bool {
  score = score_seeds(shape, usual_budget)
  score.agreed >= least_agreed and score.misleading == 0 and score.typical_error() < allowed_error
}

// The shift is added to every coordinate.
type Trial { shape: Shape, shift: F64 = 0.0, options: Options = Options {} }

// Each run draws its own trial and budget. It mirrors some of the axes, which makes correlations
// negative and moves an edge to the box's high side, and scales the function by any size and sign.
fn kind_seldom_misleads(title: Str, draw: fn(edit Rng) -> Trial) -> Bool {
  var score = Score {}
  for run in 0..runs {
    var rng = random.stream(0, run)
    Trial { shape, shift, options } = draw(edit rng)
    budget = 30_000 + rng.below(270_000)
    scale = any_sign(edit rng) * 10.0.powi(rng.below(401) - 200)
    signs = shape.box().map(_ => any_sign(edit rng))

    var box = shape.box(), mirrored = List.filled(signs.size, 0.0)
    for axis, edit side in box {
      if signs[axis] < 0.0 { side = (-side.1, -side.0) }
      side = (side.0 + shift, side.1 + shift)
    }

    found = vegas.integrate(x => {
      for axis, edit t in mirrored { t = signs[axis] * (x[axis] - shift) }
      scale * shape.value(mirrored)
    }, box, budget, edit rng, options)

    score.add(found, scale * shape.exact())
  }

  score.print(title)
  score.misleading <= most_misleading
}

fn any_sign(edit rng: Rng) -> F64 {
  if rng.below(2) == 0 { -1.0 } else { 1.0 }
}

// Its correlation is from 0.5 to 0.995.
fn any_peak(edit rng: Rng) -> Trial {
  Trial { shape: :peak(2 + rng.below(9), 1.0 - 0.5 * 0.01.pow(rng.float())) }
}

fn any_power(edit rng: Rng) -> F64 { 0.7 + 0.28 * rng.float() }

fn any_edge(edit rng: Rng) -> Trial {
  Trial { shape: :edge(1 + rng.below(8), any_power(edit rng)) }
}

// A stretch of width 1 holds from 2^52 floats there down to 8.
fn any_shift(edit rng: Rng) -> F64 { any_sign(edit rng) * 10.0.powi(rng.below(16)) }

fn any_shifted_edge(edit rng: Rng) -> Trial {
  Trial { ..any_edge(edit rng), shift: any_shift(edit rng) }
}

fn any_shifted_spike(edit rng: Rng) -> Trial {
  Trial { shape: :spike(1 + rng.below(8), any_power(edit rng)), shift: any_shift(edit rng) }
}

fn any_edge_with_any_rounds(edit rng: Rng) -> Trial {
  options = Options { learning_rounds: 10 + rng.below(41), measuring_rounds: 2 + rng.below(11) }
  Trial { ..any_edge(edit rng), options }
}

fn any_cut_edge(edit rng: Rng) -> Trial {
  Trial { shape: :cut_edge(Cut.all[rng.below(Cut.all.size)], 0.6 + 0.2 * rng.float()) }
}

// A jump hides most easily in one dimension, where it crosses just one cell, and in few rounds.
fn any_step(edit rng: Rng) -> Trial {
  options = Options { learning_rounds: rng.below(11), measuring_rounds: 2 + rng.below(5) }
  Trial { shape: :step(1, 0.01 + 0.98 * rng.float()), options }
}

fn main() -> u8 {
  passed = [
    is_trusted(:peak(8, 0.0), 94, 0.002),
    is_trusted(:peak(2, 0.9), 85, 0.003),
    seldom_misleads(:peak(4, 0.5)),
    seldom_misleads(:peak(4, 0.8)),
    seldom_misleads(:peak(3, 0.99)),
    seldom_misleads(:peak(6, 0.8)),
    seldom_misleads(:peak(4, 0.99)),
    seldom_misleads(:peak(8, 0.9)),
    seldom_misleads(:peak(8, 0.9), 1_000_000),
    seldom_misleads(:edge(2, 0.9)),
    seldom_misleads(:edge_in_y(0.0), options: Options { learning_rounds: 30 }),
    seldom_misleads(:edge_in_y(-1.0), options: Options { learning_rounds: 30 }),
    seldom_misleads(:cut_edge(:half, 0.8)),
    seldom_misleads(:cut_edge(:corner, 0.8)),
    seldom_misleads(:cut_edge(:half, 0.8), 2_000),
    seldom_misleads(:cut_edge(:corner, 0.8), 2_000),
    kind_seldom_misleads("any correlated peak", any_peak),
    kind_seldom_misleads("any steep edge", any_edge),
    kind_seldom_misleads("any steep edge, away from 0", any_shifted_edge),
    kind_seldom_misleads("any spike, away from 0", any_shifted_spike),
    kind_seldom_misleads("any steep edge, learned longer", any_edge_with_any_rounds),
    kind_seldom_misleads("any cut edge, up to x^-0.8", any_cut_edge),
    kind_seldom_misleads("any step", any_step),
    seldom_stops_wrongly(:peak(3, 0.99), 100_000, 10, 10, 0.05),
    seldom_stops_wrongly(:peak(4, 0.9), 100_000, 30, 10, 0.05),
    seldom_stops_wrongly(:peak(2, 0.9999), 100_000, 10, 90, 0.1),
    seldom_stops_wrongly(:edge(8, 0.85), 20_000, 10, 90, 0.02),
    seldom_stops_wrongly(:cut_edge(:half, 0.8), 20_000, 10, 90, 0.01),
    seldom_stops_wrongly(:cut_edge(:corner, 0.8), 50_000, 2, 48, 0.1),
    seldom_stops_wrongly(:step(1, 0.7071), 100_000, 10, 10, 0.01),
    seldom_stops_wrongly(:step(1, 0.3137), 100_000, 10, 90, 0.01),
  ]

  for at, has_passed in passed {
    if not has_passed { Log.line("line {at + 1} is outside its limits") }
  }

  if passed.has(false) { 1 } else { 0 }
}
