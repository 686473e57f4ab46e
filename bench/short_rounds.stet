// Integrates plain decays and bells with small budgets and short rounds, and reuses their grids.
// A run is misleading if its verdict is :agree, and it's over five of its standard errors from the
// exact answer. This exits with 1 if too many of any one trial's runs are, or too few agree.

import cores
import math { tau }
import random { Rng }
import vegas { Estimate, Grid, Options }

const runs = 100
const most_misleading = 5

// A function of one coordinate, from 0 to 1. A decay has its rate, and a bell its center and width.
type Shape = decay(F64) | bell(F64, F64)

fn Shape.value(self, x: F64) -> F64 {
  match self {
    :decay(rate) => (-rate * x).exp()
    :bell(center, width) => (-((x - center) / width).powi(2) / 2.0).exp()
  }
}

// Every bell here is at least ten widths from either end.
fn Shape.exact(self) -> F64 {
  match self {
    :decay(rate) => (1.0 - (-rate).exp()) / rate
    :bell(_, width) => width * tau.sqrt()
  }
}

type Plan { budget: Int, options: Options = Options {} }

Plan is Shown {
  fn text(self) -> Text {
    "{@budget.with_commas()} in {@options.learning_rounds} + {@options.measuring_rounds} rounds"
  }
}

// With `reuse`, it's a second run that's judged, from the edges of the first one's grid.
type Trial { shape: Shape, dimensions: Size, axis: Size = 0, plan: Plan, reuse: Plan? = none }

Trial is Shown {
  fn text(self) -> Text {
    first = "{@shape} on axis {@axis} of {@dimensions}, {@plan}"
    if @reuse is some(second) { "{first}, then {second}" } else { first }
  }
}

fn Trial.run(self, seed: Int) -> Estimate {
  var rng = random.new(seed)
  box = List.filled(@dimensions, (0.0, 1.0))
  first = vegas.integrate(x => @shape.value(x[@axis]), box, @plan.budget, edit rng, @plan.options)
  second = @reuse else return first
  saved = Grid.from_edges(first.grid.edges())
  vegas.integrate_from(x => @shape.value(x[@axis]), saved, second.budget, edit rng, second.options)
}

type Score { agreed: Int = 0, misleading: Int = 0 }

fn Trial.score(self) -> Score {
  var score = Score {}
  for found in cores.map(List.filled_by(runs, at => at + 1), seed => @run(seed)) {
    if found.verdict != :agree { continue }
    score.agreed += 1
    score.misleading += Int(not found.integral.is_near(@shape.exact(), 5.0 * found.standard_error))
  }

  score
}

fn seldom_misleads(trial: Trial, least_agreed: Int = 0) -> Bool {
  Score { agreed, misleading } = trial.score()
  Console.print("{trial}: {agreed} agreed, {misleading} misleading")
  misleading <= most_misleading and agreed >= least_agreed
}

// The limit holds for each trial by itself, since a mean over the kind would hide a bad one.
fn kind_seldom_misleads(title: Str, draw: fn(edit Rng) -> Trial) -> Bool {
  var rng = random.new(0), worst = 0
  for _ in 0..50 {
    trial = draw(edit rng)
    misleading = trial.score().misleading
    if misleading > most_misleading { Log.line("{trial}: {misleading} misleading") }
    worst = max(worst, misleading)
  }

  Console.print("{title}: at worst {worst} misleading")
  worst <= most_misleading
}

// Each order of magnitude is as likely as the next.
fn any_between(low: F64, high: F64, edit rng: Rng) -> F64 { low * (high / low).pow(rng.float()) }

fn any_plan(most_points: F64, learning_rounds: Size, edit rng: Rng) -> Plan {
  points = any_between(2.0, most_points, edit rng).to_int() else panic("it's finite")
  measuring_rounds = any_between(2.0, 30.0, edit rng).to_int() else panic("it's finite")
  Plan {
    budget: points * (learning_rounds + measuring_rounds),
    options: Options { learning_rounds, measuring_rounds },
  }
}

fn any_short_run(edit rng: Rng) -> Trial {
  width = any_between(1e-5, 0.01, edit rng)
  shape: Shape = if rng.below(2) == 0 {
    :decay(1.0 / width)
  } else {
    :bell(0.1 + 0.8 * rng.float(), width)
  }

  dimensions = 1 + rng.below(3)
  learning_rounds = rng.below(41)
  Trial {
    shape,
    dimensions,
    axis: rng.below(dimensions),
    plan: any_plan(2_000.0, learning_rounds, edit rng),
  }
}

fn any_cheap_grid_reused(edit rng: Rng) -> Trial {
  learning_rounds = rng.below(2)
  Trial { ..any_short_run(edit rng), reuse: any_plan(10_000.0, learning_rounds, edit rng) }
}

fn any_short_run_on_a_good_grid(edit rng: Rng) -> Trial {
  plan = Plan { budget: 24_000, options: Options { learning_rounds: 6, measuring_rounds: 2 } }
  Trial { ..any_short_run(edit rng), plan, reuse: any_plan(500.0, 0, edit rng) }
}

fn any_wanted_error(edit rng: Rng) -> Trial {
  var trial = any_short_run(edit rng)
  trial.plan.options.wanted_error = any_between(0.001, 0.1, edit rng)
  trial
}

fn decay_in_a_square(rate: F64, budget: Int, options: Options = Options {}) -> Trial {
  Trial { shape: :decay(rate), dimensions: 2, plan: Plan { budget, options } }
}

fn narrow_bell(budget: Int) -> Trial {
  Trial { shape: :bell(0.37, 0.001), dimensions: 1, plan: Plan { budget } }
}

fn main() -> u8 {
  passed = [
    seldom_misleads(decay_in_a_square(5_000.0, 1_000)),
    seldom_misleads(decay_in_a_square(5_000.0, 2_000), least_agreed: 90),
    seldom_misleads(decay_in_a_square(5_000.0, 10_000), least_agreed: 90),
    seldom_misleads(
      decay_in_a_square(5_000.0, 5_000, Options { learning_rounds: 40 }),
      least_agreed: 90,
    ),
    seldom_misleads(decay_in_a_square(5_000.0, 11_000, Options { measuring_rounds: 100 })),
    seldom_misleads(
      Trial {
        ..decay_in_a_square(50_000.0, 2_000),
        reuse: Plan { budget: 100_000, options: Options { learning_rounds: 0 } },
      },
      least_agreed: 90,
    ),
    seldom_misleads(narrow_bell(1_000)),
    seldom_misleads(narrow_bell(2_000), least_agreed: 90),
    seldom_misleads(narrow_bell(5_000), least_agreed: 90),
    seldom_misleads(Trial { ..narrow_bell(20_000), shape: :bell(0.37, 0.0001) }, least_agreed: 90),
    kind_seldom_misleads("any short run", any_short_run),
    kind_seldom_misleads("any cheap grid, reused", any_cheap_grid_reused),
    kind_seldom_misleads("any short run on a good grid", any_short_run_on_a_good_grid),
    kind_seldom_misleads("any short run with a wanted error", any_wanted_error),
  ]

  for at, has_passed in passed {
    if not has_passed { Log.line("line {at + 1} is outside its limits") }
  }

  if passed.has(false) { 1 } else { 0 }
}
