// Integrates functions whose peaks were named, rightly, roughly or wrongly. A run is misleading if
// its verdict is :agree, and it's over five of its standard errors from the exact answer. This
// exits with 1 if too many of any one trial's runs are, or too few agree with a small error.
// Its argument is the number of seeds.

import bytes { Bytes }
import cores
import json { Json }
import math { tau }
import random { Rng }
import vegas { Estimate, Grid, Options, Peak }

// These are out of a hundred runs.
const most_misleading = 5
const usually = 90

// A normal density has its center, its width and the correlation between every two axes. An edge is
// the first coordinate to minus this power.
type Term = normal(F64, F64, F64) | constant(F64) | edge(F64)

fn bell(center: F64, width: F64) -> Term { :normal(center, width, 0.0) }

fn Term.value(self, x: [F64]) -> F64 {
  match self {
    :normal(center, width, r) => {
      along = 1.0 + F64(x.size - 1) * r
      (sum, squares) = (math.sum_of(x, t => t - center), math.sum_of(x, t => (t - center).powi(2)))
      exponent = (squares - r * sum * sum / along) / (2.0 * (1.0 - r) * width * width)
      volume = (width * (tau * (1.0 - r)).sqrt()).powi(x.size) * (along / (1.0 - r)).sqrt()
      (-exponent).exp() / volume
    }
    :constant(height) => height
    :edge(power) => x[0].pow(-power)
  }
}

// The function is the sum of the terms. Each of `named` is a position and a width for every axis.
type Trial {
  dimensions: Size,
  terms: List<Term>,
  named: List<(F64, F64)>,
  exact: F64,
  side: (F64, F64) = (0.0, 1.0),
  budget: Int = 100_000,
  options: Options = Options {},

  // For this many calls, the function is just its first term.
  hidden_calls: Int = 0,
}

fn Trial.value(self, x: [F64]) -> F64 { math.sum_of(@terms, term => term.value(x)) }

fn Trial.run(self, seed: Int) -> Estimate {
  peaks = @named.map(((position, width)) => {
    Peak { position: List.filled(@dimensions, position), widths: List.filled(@dimensions, width) }
  })

  box = List.filled(@dimensions, @side)
  var rng = random.new(seed), calls = 0
  vegas.integrate_with_peaks(
    x => {
      calls += 1
      if calls <= @hidden_calls { @terms[0].value(x) } else { @value(x) }
    },
    box,
    peaks,
    @budget,
    edit rng,
    @options,
  )
}

fn correlated(dimensions: Size, r: F64) -> Trial {
  Trial {
    dimensions,
    terms: [:normal(0.0, 1.0, r)],
    named: [(0.0, 1.0)],
    exact: 1.0,
    side: (-6.0, 6.0),
  }
}

// A good run agrees, with a standard error under 1% of the exact answer.
type Outcome { is_good: Bool, misleads: Bool }

fn Trial.judge(self, found: Estimate) -> Outcome {
  agrees = found.verdict == :agree
  Outcome {
    is_good: agrees and found.standard_error < 0.01 * @exact,
    misleads: agrees and not found.integral.is_near(@exact, 5.0 * found.standard_error),
  }
}

type Bench { seeds: List<Int> }

fn Bench.holds(self, title: Str, least_good: Int, outcomes: [Outcome]) -> Bool {
  (good, misleading) = (outcomes.count(run => run.is_good), outcomes.count(run => run.misleads))
  Console.print("{title.pad_end(44)} {good} good, {misleading} misleading")
  100 * good >= least_good * @seeds.size and 100 * misleading <= most_misleading * @seeds.size
}

fn Bench.passes(self, title: Str, trial: Trial, least_good: Int = usually) -> Bool {
  @holds(title, least_good, cores.map(@seeds, seed => trial.judge(trial.run(seed))))
}

// A run is only good if each learned position is within half a width, and each width within a
// factor of 1.5.
fn Bench.passes_and_learns(self, title: Str, trial: Trial) -> Bool {
  @holds(title, usually, cores.map(@seeds, seed => {
    found = trial.run(seed)
    var outcome = trial.judge(found)
    for at, peak in found.peaks() {
      :normal(center, width, _) = trial.terms[at] else panic("each peak has its term")
      outcome.is_good = outcome.is_good
        and peak.position.all(t => t.is_near(center, width / 2.0))
        and peak.widths.all(w => width / 1.5 <= w <= width * 1.5)
    }

    outcome
  }))
}

data Saved is Json, Bytes { grid: Grid }

fn Trial.reuse(self, grid: Grid, seed: Int) -> Estimate {
  var rng = random.new(seed)
  vegas.integrate_from(x => @value(x), grid, 20_000, edit rng, Options { learning_rounds: 0 })
}

fn Bench.passes_when_saved(self, title: Str, trial: Trial) -> Bool {
  @holds(title, usually, cores.map(@seeds, seed => {
    saved = Saved { grid: trial.run(seed).grid }
    found = trial.reuse(saved.grid, seed)
    for read_back in [
      json.try_decode<Saved>(json.encode(saved)),
      bytes.try_decode<Saved>(bytes.encode(saved)),
    ] {
      again = trial.reuse((read_back else panic("a saved grid was refused")).grid, seed)
      if again.rounds != found.rounds { panic("saving a grid changed its numbers") }
    }

    trial.judge(found)
  }))
}

// The limit holds for each trial by itself, since a mean over the kind would hide a bad one.
fn Bench.kind_seldom_misleads(self, title: Str, draw: fn(edit Rng) -> Trial) -> Bool {
  var rng = random.new(0), worst = 0
  for _ in 0..40 {
    trial = draw(edit rng)
    outcomes = cores.map(@seeds, seed => trial.judge(trial.run(seed)))
    worst = max(worst, outcomes.count(run => run.misleads))
  }

  Console.print("{title.pad_end(44)} at worst {worst} misleading")
  100 * worst <= most_misleading * @seeds.size
}

// Each order of magnitude is as likely as the next.
fn any_between(low: F64, high: F64, edit rng: Rng) -> F64 { low * (high / low).pow(rng.float()) }

fn Trial.with_any_budget(self, edit rng: Rng) -> Trial {
  budget = any_between(2_000.0, 30_000.0, edit rng).to_int() else panic("it's finite")
  Trial { ..self, budget, options: Options { learning_rounds: [0, 2, 10][rng.below(3)] } }
}

// Each is named exactly, or as roughly as is allowed.
fn any_bells(edit rng: Rng) -> Trial {
  count = 2 + rng.below(4)
  var terms = List<Term>(), named = List<(F64, F64)>()
  for at in 0..count {
    (center, width) = ((F64(at) + 0.5) / F64(count), any_between(1e-5, 0.015, edit rng))
    (shift, factor) = [(0.0, 1.0), (0.0, 1.0), (1.0, 0.5), (-2.0, 2.0)][rng.below(4)]
    terms.push(bell(center, width))
    named.push((center + shift * width, factor * width))
  }

  Trial { dimensions: 1 + rng.below(12), terms, named, exact: F64(count) }.with_any_budget(edit rng)
}

fn any_wrong_peak(edit rng: Rng) -> Trial {
  power = 0.7 + 0.25 * rng.float()
  (term, exact) = match rng.below(4) {
    0 => (Term.constant(1.0), 1.0)
    1 => (Term.edge(power), 1.0 / (1.0 - power))
    2 => (bell(0.37, any_between(0.001, 0.05, edit rng)), 1.0)
    else => (Term.normal(0.5, 0.07, 1.0 - any_between(0.01, 0.5, edit rng)), 1.0)
  }

  position = if rng.below(3) == 0 { 0.0 } else { rng.float() }
  named: List<(F64, F64)> = [(position, any_between(1e-7, 10.0, edit rng))]
  Trial { dimensions: 1 + rng.below(6), terms: [term], named, exact }.with_any_budget(edit rng)
}

fn main() -> u8 {
  [argument] = Env.args() else panic("give the number of seeds")
  bench = Bench {
    seeds: List.filled_by(argument.to_int() else panic("not a number"), at => at + 1),
  }

  two = Trial {
    dimensions: 6,
    terms: [bell(0.3, 0.05), bell(0.7, 0.05)],
    named: [(0.3, 0.05), (0.7, 0.05)],
    exact: 2.0,
  }

  rough = Trial {
    ..two,
    terms: [bell(0.3, 0.001), bell(0.7, 0.05)],
    named: [(0.301, 0.0005), (0.65, 0.1)],
  }

  row = List.filled_by(20, at => (0.025 + 0.05 * F64(at), 0.002))
  twenty = Trial { dimensions: 4, terms: row.map(((c, w)) => bell(c, w)), named: row, exact: 20.0 }
  corner = Trial { dimensions: 4, terms: [bell(0.0, 0.01)], named: [(0.0, 0.01)], exact: 0.0625 }
  wrong = Trial { dimensions: 4, terms: [bell(0.37, 0.05)], named: [(0.9, 0.001)], exact: 1.0 }
  flat = Trial { ..wrong, terms: [:constant(1.0)], named: [(0.0, 0.01), (0.0, 0.01), (0.5, 10.0)] }
  edge = Trial { dimensions: 2, terms: [:edge(0.9)], named: [(0.0, 0.1)], exact: 10.0 }
  hurried_edge = Trial {
    dimensions: 2,
    terms: [:edge(0.84)],
    named: [(0.2, 0.33)],
    exact: 6.25,
    budget: 30_000,
    options: Options { measuring_rounds: 50, wanted_error: 0.007 },
  }

  passed = [
    bench.passes("two bells", two),
    bench.passes("twenty bells", twenty),
    bench.passes_and_learns("two bells, named roughly", rough),
    bench.passes_and_learns("N(8, 0.5)", correlated(8, 0.5)),
    bench.passes_and_learns("N(8, 0.9)", correlated(8, 0.9)),
    bench.passes_and_learns("N(4, 0.99)", correlated(4, 0.99)),
    bench.passes_and_learns("N(12, 0.3)", correlated(12, 0.3)),
    bench.passes("two bells, one hidden from learning", Trial { ..two, hidden_calls: 50_000 }),
    bench.passes("two bells, one named", Trial { ..two, named: [(0.3, 0.05)] }),
    bench.passes_and_learns("a bell on a corner", corner),
    bench.passes("a constant, with three peaks named", flat),
    bench.passes("a bell, named in the wrong place", wrong),
    bench.passes("x^-0.9, named as a peak", edge, least_good: 0),
    bench.passes("x^-0.84, a wrong peak and a wanted error", hurried_edge, least_good: 0),
    bench.passes_when_saved("two bells, from a saved grid", two),
    bench.passes_when_saved("N(8, 0.9), from a saved grid", correlated(8, 0.9)),
    bench.kind_seldom_misleads("any bells, all named", any_bells),
    bench.kind_seldom_misleads("any wrong peak", any_wrong_peak),
  ]

  for at, has_passed in passed {
    if not has_passed { Log.line("line {at + 1} is outside its limits") }
  }

  if passed.has(false) { 1 } else { 0 }
}
