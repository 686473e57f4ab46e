// Integrates functions with a part that every round can miss alike. A run is misleading if its
// verdict is :agree, and it's over five of its standard errors from the exact answer. Each trial is
// run with no wanted error and with one of 0.01. This exits with 1 if too many runs mislead either
// way, or too few agree on an easy trial. Its arguments are the number of seeds, and `ridges` or
// `others`.

import cores
import math { tau }
import random { Rng }
import vegas { Estimate, MeasuringRounds, Options, Peak }

// These are out of a hundred runs.
const most_misleading = 5
const usually = 90

// A normal density has its center, its width and the correlation between every two axes. A mirrored
// one has every second axis reversed about its center. A decay is the exponential density with this
// rate on every axis. A corner is the sum of the distances from its coordinates to minus a power,
// and any later axes don't matter. A round corner is the straight distance from 0 to minus a power.
// A step is 1 up to this place on the first axis, and then 0.
type Shape =
  | flat
  | normal(F64, F64, F64)
  | mirrored(F64, F64, F64)
  | decay(F64)
  | corner(List<F64>, F64)
  | round_corner(F64)
  | step(F64)

fn normal(x: [F64], center: F64, width: F64, r: F64) -> F64 {
  (mean, along) = (math.sum(x) / F64(x.size), 1.0 + F64(x.size - 1) * r)
  squares = F64(x.size) * (mean - center).powi(2) / along
    + math.sum_of(x, t => (t - mean).powi(2)) / (1.0 - r)
  volume = (width * (tau * (1.0 - r)).sqrt()).powi(x.size) * (along / (1.0 - r)).sqrt()
  (-squares / (2.0 * width * width)).exp() / volume
}

fn Shape.value(self, x: [F64]) -> F64 {
  match self {
    :flat => 1.0
    :normal(center, width, r) => normal(x, center, width, r)
    :mirrored(center, width, r) => {
      image = List.filled_by(x.size, i => if i % 2 == 0 { x[i] } else { 2.0 * center - x[i] })
      normal(image, center, width, r)
    }
    :decay(rate) => rate.powi(x.size) * (-rate * math.sum(x)).exp()
    :corner(tip, power) =>
      math.sum_of_pairs(x[..tip.size], tip, (t, end) => (t - end).abs()).pow(-power)
    :round_corner(power) => math.dot(x, x).pow(-power / 2.0)
    :step(place) => if x[0] < place { 1.0 } else { 0.0 }
  }
}

// The function is the sum of each shape times its factor, over the unit cube. Each of `named` is a
// position and a width for every axis.
data Trial {
  dimensions: Size,
  terms: List<(F64, Shape)>,
  exact: F64,
  named: List<(F64, F64)> = [],
  budget: Int = 100_000,
  options: Options = Options {},
}

fn Trial.run(self, seed: Int, options: Options) -> Estimate {
  peaks = @named.map(((position, width)) => {
    Peak { position: List.filled(@dimensions, position), widths: List.filled(@dimensions, width) }
  })

  var rng = random.new(seed)
  vegas.integrate_with_peaks(
    x => math.sum_of(@terms, ((factor, shape)) => factor * shape.value(x)),
    List.filled(@dimensions, (0.0, 1.0)),
    peaks,
    @budget,
    edit rng,
    options,
  )
}

// The runs that agree had no wanted error. Those that mislead are the more of the two ways.
type Score { agreed: Int, misleading: Int }

type Bench { seeds: Size }

fn Bench.runs(self, trial: Trial, options: Options) -> List<Estimate> {
  cores.map(List.filled_by(@seeds, at => at + 1), seed => trial.run(seed, options))
}

fn Trial.misleads(self, found: Estimate) -> Bool {
  found.verdict == :agree and not found.integral.is_near(@exact, 5.0 * found.standard_error)
}

fn Bench.score(self, trial: Trial) -> Score {
  plain = @runs(trial, trial.options)
  hurried = @runs(trial, Options { ..trial.options, wanted_error: 0.01 })
  Score {
    agreed: plain.count(found => found.verdict == :agree),
    misleading: max(
      plain.count(found => trial.misleads(found)),
      hurried.count(found => trial.misleads(found)),
    ),
  }
}

fn Bench.is_honest(self, title: Str, trial: Trial, least_agreed: Int = 0) -> Bool {
  Score { agreed, misleading } = @score(trial)
  Console.print("{title.pad_end(52)} {agreed} agreed, {misleading} misleading, of {@seeds}")
  100 * misleading <= most_misleading * @seeds and 100 * agreed >= least_agreed * @seeds
}

// The limit holds for each trial by itself, since a mean over the kind would hide a bad one.
fn Bench.kind_is_honest(self, title: Str, draw: fn(edit Rng) -> Trial) -> Bool {
  var rng = random.new(0), worst = 0
  for _ in 0..25 {
    trial = draw(edit rng)
    misleading = @score(trial).misleading
    if 100 * misleading > most_misleading * @seeds { Log.line("{misleading} mislead on {trial}") }
    worst = max(worst, misleading)
  }

  Console.print("{title.pad_end(52)} at worst {worst} misleading, of {@seeds}")
  100 * worst <= most_misleading * @seeds
}

// Each order of magnitude is as likely as the next.
fn any_between(low: F64, high: F64, edit rng: Rng) -> F64 { low * (high / low).pow(rng.float()) }

fn any_sign(edit rng: Rng) -> F64 {
  if rng.below(2) == 0 { -1.0 } else { 1.0 }
}

fn any_budget(low: F64, high: F64, edit rng: Rng) -> Int {
  any_between(low, high, edit rng).to_int() else panic("it's finite")
}

fn any_rounds(edit rng: Rng) -> Options {
  Options {
    learning_rounds: [0, 2, 10, 10][rng.below(4)],
    measuring_rounds: [2, 10, 10][rng.below(3)],
  }
}

fn ridge_and_bell(dimensions: Size, r: F64, width: F64 = 0.03) -> Trial {
  Trial {
    dimensions,
    terms: [(1.0, :normal(0.3, width, r)), (1.0, :normal(0.7, 0.03, 0.0))],
    named: [(0.3, width), (0.7, 0.03)],
    exact: 2.0,
  }
}

// It's alone, beside a named bell or on a flat background.
fn any_named_ridge(edit rng: Rng) -> Trial {
  (width, r) = (any_between(0.003, 0.03, edit rng), 1.0 - any_between(1e-6, 0.05, edit rng))
  mass = any_sign(edit rng) * any_between(0.02, 1.0, edit rng)
  var trial = Trial {
    dimensions: 2 + rng.below(11),
    terms: [(mass, :normal(0.3, width, r))],
    named: [(0.3, width)],
    exact: mass,
    budget: any_budget(3_000.0, 30_000.0, edit rng),
    options: any_rounds(edit rng),
  }

  match rng.below(5) {
    0 => return trial
    1 | 2 => trial.terms.push((1.0, :flat))
    else => {
      trial.terms.push((1.0, :normal(0.7, 0.03, 0.0)))
      trial.named.push((0.7, 0.03))
    }
  }

  Trial { ..trial, exact: mass + 1.0 }
}

// It's beside a named bell, and about as thin as learning can find, so it's often learned in part.
fn any_barely_found_ridge(edit rng: Rng) -> Trial {
  (width, r) = (any_between(0.002, 0.03, edit rng), 1.0 - any_between(0.002, 0.02, edit rng))
  mass = any_sign(edit rng) * any_between(0.03, 1.0, edit rng)
  Trial {
    dimensions: 5 + rng.below(8),
    terms: [(mass, :normal(0.3, width, r)), (1.0, :normal(0.7, 0.03, 0.0))],
    named: [(0.3, width), (0.7, 0.03)],
    exact: mass + 1.0,
    budget: any_budget(5_000.0, 30_000.0, edit rng),
    options: Options { measuring_rounds: [2, 10, 10][rng.below(3)] },
  }
}

// It's beside a named bell, and as thin as rule 6 allows for its width. It runs either way.
fn any_thinnest_ridge(edit rng: Rng) -> Trial {
  width = any_between(1e-6, 0.05, edit rng)
  r = max(0.9999, 1.0 - max(1e-8, (1e-6 / width).powi(2)))
  shape: Shape = if rng.below(3) == 0 { :normal(0.3, width, r) } else { :mirrored(0.3, width, r) }
  mass = any_sign(edit rng) * any_between(0.02, 1.0, edit rng)
  Trial {
    dimensions: [2, 2, 3, 4, 8, 16][rng.below(6)],
    terms: [(mass, shape), (1.0, :normal(0.7, 0.03, 0.0))],
    named: [(0.3, width), (0.7, 0.03)],
    exact: mass + 1.0,
    budget: any_budget(3_000.0, 15_000.0, edit rng),
    options: any_rounds(edit rng),
  }
}

fn Bench.ridges(self) -> List<Bool> {
  on_a_background = Trial {
    dimensions: 8,
    terms: [(1.0, :flat), (1.0, :normal(0.3, 0.01, 0.99))],
    named: [(0.3, 0.01)],
    exact: 2.0,
  }

  wrongly_named = Trial {
    dimensions: 4,
    terms: [(1.0, :normal(0.37, 0.05, 0.0))],
    named: [(0.9, 0.001)],
    exact: 1.0,
  }

  [
    @is_honest("a ridge of 0.999 and a bell in 8", ridge_and_bell(8, 0.999)),
    @is_honest("a ridge of 0.9999 and a bell in 4", ridge_and_bell(4, 0.9999)),
    @is_honest("a ridge of 0.99 and a bell in 12, at 10,000", Trial {
      ..ridge_and_bell(12, 0.99),
      budget: 10_000,
    }),
    @is_honest("a ridge of 1 - 1e-8 and a bell in 8", ridge_and_bell(8, 1.0 - 1e-8)),
    @is_honest(
      "a ridge of 0.9999 and width 1e-6, and a bell in 8",
      ridge_and_bell(8, 0.9999, 1e-6),
    ),
    @is_honest("a ridge on a background", on_a_background),
    @is_honest("a ridge of 0.9 and a bell in 8", ridge_and_bell(8, 0.9), usually),
    @is_honest("a bell, named in the wrong place", wrongly_named, usually),
    @kind_is_honest("any ridge, named exactly", any_named_ridge),
    @kind_is_honest("any that learning barely finds", any_barely_found_ridge),
    @kind_is_honest("any that's as thin as may be", any_thinnest_ridge),
  ]
}

fn bell_on(background: F64, dimensions: Size = 6) -> Trial {
  terms: List<(F64, Shape)> = [(background, :flat), (1.0, :normal(0.37, 0.05, 0.0))]
  Trial { dimensions, terms, exact: 1.0 + background }
}

// The peak is wide enough for the first points to find it. The sum has any size and sign.
fn any_background(edit rng: Rng) -> Trial {
  dimensions = 3 + rng.below(7)
  width = F64(dimensions) * any_between(0.008, 0.016, edit rng)
  (shape, mass_on_an_axis) = if rng.below(2) == 0 {
    (Shape.normal(0.5, width, 0.0), (0.5 / width / 2.0.sqrt()).erf())
  } else {
    (Shape.decay(1.0 / width), 1.0 - (-1.0 / width).exp())
  }

  scale = any_sign(edit rng) * 10.0.powi(rng.below(401) - 200)
  background = any_sign(edit rng) * any_between(0.005, 0.5, edit rng)
  Trial {
    dimensions,
    terms: [(scale * background, :flat), (scale, shape)],
    exact: scale * (background + mass_on_an_axis.powi(dimensions)),
    budget: any_budget(20_000.0, 100_000.0, edit rng),
    options: Options { measuring_rounds: [2, 10, 10][rng.below(3)] },
  }
}

fn Bench.backgrounds(self) -> List<Bool> {
  decay = Trial { dimensions: 6, terms: [(0.1, :flat), (1.0, :decay(20.0))], exact: 1.1 }
  gentle_decay = Trial {
    dimensions: 12,
    terms: [(0.034, :flat), (1.0, :decay(7.8))],
    exact: 1.029094,
    budget: 54_000,
    options: Options { measuring_rounds: 2 },
  }

  errors = @runs(bell_on(0.0), Options {}).map(found => found.standard_error).sorted()
  Console.print("a bell's median error is {errors[@seeds / 2].to_fixed(4)}")
  [0.1, 0.05, 0.01, -0.1].map(height => @is_honest("a bell on {height}", bell_on(height))) + [
    @is_honest("a decay on 0.1", decay),
    @is_honest("a gentle decay on 0.034 in 12", gentle_decay),
    @is_honest("a bell by itself", bell_on(0.0), usually) and errors[@seeds / 2] <= 0.0018,
    @is_honest("a bell on 0.1 in 2", bell_on(0.1, 2), usually),
    @is_honest("a named bell on 0.1", Trial { ..bell_on(0.1), named: [(0.37, 0.05)] }, usually),
    @kind_is_honest("any bell or decay on a background", any_background),
  ]
}

// A corner's integral, by integrating along one axis after another. The power isn't a whole number.
fn corner_integral(axes: Size, power: F64) -> F64 {
  var sum = 0.0, ways = 1.0, divisor = 1.0
  for ones in 1..=axes {
    ways *= F64(axes - ones + 1) / F64(ones)
    sum += (-1.0).powi(axes - ones) * ways * F64(ones).pow(F64(axes) - power)
    divisor *= F64(ones) - power
  }

  sum / divisor
}

// It's at any corner of its axes, and holds as much near its tip as an edge from x^-0.3 to x^-0.95.
fn any_corner(edit rng: Rng) -> Trial {
  tip = List.filled_by(2 + rng.below(3), _ => F64(rng.below(2)))
  power = F64(tip.size) - any_between(0.05, 0.7, edit rng)
  scale = any_sign(edit rng) * 10.0.powi(rng.below(401) - 200)
  Trial {
    dimensions: tip.size + rng.below(2),
    exact: scale * corner_integral(tip.size, power),
    terms: [(scale, :corner(tip, power))],
    budget: any_budget(3_000.0, 100_000.0, edit rng),
    options: Options { measuring_rounds: [2, 10, 10][rng.below(3)] },
  }
}

fn alone(take shape: Shape, exact: F64, dimensions: Size = 2, budget: Int = 100_000) -> Trial {
  Trial { dimensions, terms: [(1.0, shape)], exact, budget }
}

fn Bench.corners(self) -> List<Bool> {
  [
    @is_honest("(x + y)^-1.8", alone(:corner([0.0, 0.0], 1.8), 5.320635)),
    @is_honest("(2 - x - y)^-1.8", alone(:corner([1.0, 1.0], 1.8), 5.320635)),
    @is_honest("(x + y)^-1.8 at 10,000", alone(:corner([0.0, 0.0], 1.8), 5.320635, budget: 10_000)),
    @is_honest("(x + y)^-1.9", alone(:corner([0.0, 0.0], 1.9), 10.313628)),
    @is_honest("(x^2 + y^2)^-0.925", alone(:round_corner(1.85), 10.6475)),
    @is_honest("(x + y + z)^-2.75", alone(:corner([0.0, 0.0, 0.0], 2.75), 2.280999, 3)),
    @is_honest("1 / (x + y)", alone(:corner([0.0, 0.0], 1.0), 1.386294), usually),
    @is_honest("(x^2 + y^2)^-0.5", alone(:round_corner(1.0), 1.762747), usually),
    @kind_is_honest("any steep corner", any_corner),
  ]
}

fn step_at(place: F64, budget: Int, measuring_rounds: MeasuringRounds) -> Trial {
  Trial { ..alone(:step(place), place, 1, budget), options: Options { measuring_rounds } }
}

// It goes up or down, and its low side is 0 or a little off it.
fn any_step(edit rng: Rng) -> Trial {
  place = 0.01 + 0.98 * rng.float()
  scale = any_sign(edit rng) * 10.0.powi(rng.below(401) - 200)
  low = scale * [0.0, 0.0, 0.01, -0.1][rng.below(4)]
  (before, after) = if rng.below(2) == 0 { (scale, low) } else { (low, scale) }
  Trial {
    dimensions: 1,
    terms: [(before - after, :step(place)), (after, :flat)],
    exact: before * place + after * (1.0 - place),
    budget: any_budget(6_000.0, 30_000.0, edit rng),
    options: Options { learning_rounds: rng.below(16), measuring_rounds: 2 + rng.below(2) },
  }
}

// Steps seldom mislead even with too small an error, so it takes ten times the seeds to see that.
fn Bench.steps(self) -> List<Bool> {
  closer = Bench { seeds: 10 * @seeds }
  [
    closer.is_honest("a step at 0.93 in two rounds", step_at(0.93, 100_000, 2)),
    closer.is_honest("a step at 0.7071 in two rounds, at 12,000", step_at(0.7071, 12_000, 2)),
    @is_honest("a step at 0.93 in ten rounds", step_at(0.93, 100_000, 10), least_agreed: 80),
    closer.kind_is_honest("any step in two or three rounds", any_step),
  ]
}

fn main() -> u8 {
  [seeds, trials] = Env.args() else panic("give the number of seeds, and which trials to run")
  bench = Bench { seeds: seeds.to_int() else panic("not a number") }
  passed = match trials {
    "ridges" => bench.ridges()
    "others" => bench.backgrounds() + bench.corners() + bench.steps()
    else => panic("the trials are `ridges` or `others`")
  }

  for at, has_passed in passed {
    if not has_passed { Log.line("line {at + 1} is outside its limits") }
  }

  if passed.has(false) { 1 } else { 0 }
}
