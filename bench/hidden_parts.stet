// Integrates flat backgrounds, steep corners and steps, each of which has a part that every round
// can miss alike. Each trial is run with no wanted error and with one of 0.01. This exits with 1 if
// too many runs mislead either way, or too few agree on an easy trial. Its argument is the number
// of seeds.

import random { Rng }
import vegas { MeasuringRounds, Options }
import ./common/runner { Bench, exit_code, seeds_from_arguments }
import ./common/draw { any_between, any_count, any_scale, any_sign }
import ./common/score { Limits, easy }
import ./common/shape { Shape, bell }
import ./common/trial { Trial, cube, named }

const drawn_trials = 25

fn bell_on(background: F64, dimensions: Size = 6) -> Trial {
  terms: List<(F64, Shape)> = [(background, :flat), (1.0, bell(0.37, 0.05))]
  Trial { box: cube(dimensions), terms, exact: 1.0 + background }
}

// The peak is wide enough for the first points to find it. The sum has any size and sign.
fn any_background(edit rng: Rng) -> Trial {
  dimensions = 3 + rng.below(7)
  width = F64(dimensions) * any_between(0.008, 0.016, edit rng)
  (shape, mass_on_an_axis) = if rng.below(2) == 0 {
    (bell(0.5, width), (0.5 / width / 2.0.sqrt()).erf())
  } else {
    (Shape.decay(1.0 / width), 1.0 - (-1.0 / width).exp())
  }

  scale = any_scale(edit rng)
  background = any_sign(edit rng) * any_between(0.005, 0.5, edit rng)
  Trial {
    box: cube(dimensions),
    terms: [(scale * background, :flat), (scale, shape)],
    exact: scale * (background + mass_on_an_axis.powi(dimensions)),
    budget: any_count(20_000.0, 100_000.0, edit rng),
    options: Options { measuring_rounds: [2, 10, 10][rng.below(3)] },
  }
}

fn has_median_error_within(bench: Bench, title: Str, trial: Trial, limit: F64) -> Bool {
  errors = bench.runs(trial).map(run => run?.standard_error else F64.infinity()).sorted()
  median = errors[bench.seeds / 2]
  Console.print("{title}'s median error is {median.to_fixed(4)}")
  median <= limit
}

fn backgrounds(bench: Bench) -> List<Bool> {
  decay = Trial { box: cube(6), terms: [(0.1, :flat), (1.0, :decay(20.0))], exact: 1.1 }
  gentle_decay = Trial {
    box: cube(12),
    terms: [(0.034, :flat), (1.0, :decay(7.8))],
    exact: 1.029094,
    budget: 54_000,
    options: Options { measuring_rounds: 2 },
  }

  [0.1, 0.05, 0.01, -0.1].map(height => bench.holds("a bell on {height}", bell_on(height))) + [
    bench.holds("a decay on 0.1", decay),
    bench.holds("a gentle decay on 0.034 in 12", gentle_decay),
    bench.holds("a bell by itself", bell_on(0.0), easy),
    has_median_error_within(bench, "a bell", bell_on(0.0), 0.0018),
    bench.holds("a bell on 0.1 in 2", bell_on(0.1, 2), easy),
    bench.holds(
      "a named bell on 0.1",
      Trial { ..bell_on(0.1), peaks: named(6, [(0.37, 0.05)]) },
      easy,
    ),
    bench.kind_holds("any bell or decay on a background", drawn_trials, any_background),
  ]
}

// A corner's integral, by integrating along one axis after another. The power isn't a whole number.
fn corner_integral(axes: Size, power: F64) -> F64 {
  var sum = 0.0, ways = 1.0, divisor = 1.0
  for ones in 1..=axes {
    ways *= F64(axes - ones + 1) / F64(ones)
    sum += (-1.0).powi(axes - ones) * ways * F64(ones).pow(F64(axes) - power)
    divisor *= F64(ones) - power
  }

  sum / divisor
}

// It's at any corner of its axes, and holds as much near its tip as an edge from x^-0.3 to x^-0.95.
fn any_corner(edit rng: Rng) -> Trial {
  tip = List.filled_by(2 + rng.below(3), _ => F64(rng.below(2)))
  power = F64(tip.size) - any_between(0.05, 0.7, edit rng)
  scale = any_scale(edit rng)
  Trial {
    box: cube(tip.size + rng.below(2)),
    exact: scale * corner_integral(tip.size, power),
    terms: [(scale, :corner(tip, power))],
    budget: any_count(3_000.0, 100_000.0, edit rng),
    options: Options { measuring_rounds: [2, 10, 10][rng.below(3)] },
  }
}

fn alone(take shape: Shape, exact: F64, dimensions: Size = 2, budget: Int = 100_000) -> Trial {
  Trial { box: cube(dimensions), terms: [(1.0, shape)], exact, budget }
}

fn corners(bench: Bench) -> List<Bool> {
  [
    bench.holds("(x + y)^-1.8", alone(:corner([0.0, 0.0], 1.8), 5.320635)),
    bench.holds("(2 - x - y)^-1.8", alone(:corner([1.0, 1.0], 1.8), 5.320635)),
    bench.holds(
      "(x + y)^-1.8 at 10,000",
      alone(:corner([0.0, 0.0], 1.8), 5.320635, budget: 10_000),
    ),
    bench.holds("(x + y)^-1.9", alone(:corner([0.0, 0.0], 1.9), 10.313628)),
    bench.holds("(x^2 + y^2)^-0.925", alone(:round_corner(1.85), 10.6475)),
    bench.holds("(x + y + z)^-2.75", alone(:corner([0.0, 0.0, 0.0], 2.75), 2.280999, 3)),
    bench.holds("1 / (x + y)", alone(:corner([0.0, 0.0], 1.0), 1.386294), easy),
    bench.holds("(x^2 + y^2)^-0.5", alone(:round_corner(1.0), 1.762747), easy),
    bench.kind_holds("any steep corner", drawn_trials, any_corner),
  ]
}

fn step_at(place: F64, budget: Int, measuring_rounds: MeasuringRounds) -> Trial {
  Trial { ..alone(:step(place), place, 1, budget), options: Options { measuring_rounds } }
}

// It goes up or down, and its low side is 0 or a little off it.
fn any_step(edit rng: Rng) -> Trial {
  place = 0.01 + 0.98 * rng.float()
  scale = any_scale(edit rng)
  low = scale * [0.0, 0.0, 0.01, -0.1][rng.below(4)]
  (before, after) = if rng.below(2) == 0 { (scale, low) } else { (low, scale) }
  Trial {
    box: cube(1),
    terms: [(before - after, :step(place)), (after, :flat)],
    exact: before * place + after * (1.0 - place),
    budget: any_count(6_000.0, 30_000.0, edit rng),
    options: Options { learning_rounds: rng.below(16), measuring_rounds: 2 + rng.below(2) },
  }
}

// Steps seldom mislead even with too small an error, so it takes ten times the seeds to see that.
fn steps(bench: Bench) -> List<Bool> {
  closer = Bench { ..bench, seeds: 10 * bench.seeds }
  [
    closer.holds("a step at 0.93 in two rounds", step_at(0.93, 100_000, 2)),
    closer.holds("a step at 0.7071 in two rounds, at 12,000", step_at(0.7071, 12_000, 2)),
    bench.holds("a step at 0.93 in ten rounds", step_at(0.93, 100_000, 10), Limits {
      least_agreed: 80,
    }),
    closer.kind_holds("any step in two or three rounds", drawn_trials, any_step),
  ]
}

fn main() -> u8 {
  bench = Bench { seeds: seeds_from_arguments(), also_hurries: true }
  exit_code(backgrounds(bench) + corners(bench) + steps(bench))
}
