// Integrates spikes that are named at their tips, with formulas that round to infinity or NaN close
// to those. Each trial is run with no wanted error and with one of 0.01. This exits with 1 if too
// many runs fail or mislead either way, or too few agree. Its argument is the number of seeds.

import cores
import json { Json }
import math { pi, tau }
import random
import vegas { Estimate, Grid, NotFinite, Options, Peak }

// These are out of a hundred runs.
const most_failed = 1
const most_misleading = 5
const usually = 90

// The first two are the integrals of a random walk on the body-centered and the simple cubic
// lattice. The last is one over the distance from its tip, with the square multiplied out.
type Shape = walk | lattice | inverse_distance(List<F64>)

fn Shape.value(self, x: [F64]) -> F64 {
  match self {
    :walk => 1.0 / (pi.powi(3) * (1.0 - x[0].cos() * x[1].cos() * x[2].cos()))
    :lattice => 1.0 / (tau.powi(x.size) * (F64(x.size) - math.sum_of(x, t => t.cos())))
    :inverse_distance(tip) =>
      1.0 / (math.dot(x, x) - 2.0 * math.dot(x, tip) + math.dot(tip, tip)).sqrt()
  }
}

data Trial {
  shape: Shape,
  box: List<(F64, F64)>,
  peaks: List<Peak>,
  exact: F64,
  budget: Int = 100_000,
  options: Options = Options {},

  // Whether the grid is saved, read back and run again with no learning.
  is_reused: Bool = false,
}

data Saved is Json { grid: Grid }

fn Trial.run(self, seed: Int, options: Options) -> Estimate {
  var rng = random.new(seed)
  found = vegas.integrate_with_peaks(x => @shape.value(x), @box, @peaks, @budget, edit rng, options)
  if not @is_reused { return found }

  saved = json.decode<Saved>(json.encode(Saved { grid: found.grid }))
  no_learning = Options { ..options, learning_rounds: 0 }
  vegas.integrate_from(x => @shape.value(x), saved.grid, @budget, edit rng, no_learning)
}

type Outcome = failed | refused | right | misleading

fn Trial.outcome(self, seed: Int, options: Options) -> Outcome {
  found = @run(seed, options) catch NotFinite(_) { return :failed }
  if found.verdict != :agree { return :refused }
  if found.integral.is_near(@exact, 5.0 * found.standard_error) { :right } else { :misleading }
}

// The runs that agree had no wanted error. The other counts are the more of the two ways.
type Score { agreed: Int, failed: Int, misleading: Int }

type Bench { seeds: Size }

fn Bench.outcomes(self, trial: Trial, options: Options) -> List<Outcome> {
  cores.map(List.filled_by(@seeds, at => at + 1), seed => trial.outcome(seed, options))
}

fn Bench.score(self, trial: Trial) -> Score {
  plain = @outcomes(trial, trial.options)
  hurried = @outcomes(trial, Options { ..trial.options, wanted_error: 0.01 })
  Score {
    agreed: plain.count(run => run is :right | :misleading),
    failed: max(plain.count(run => run == :failed), hurried.count(run => run == :failed)),
    misleading: max(
      plain.count(run => run == :misleading),
      hurried.count(run => run == :misleading),
    ),
  }
}

fn Bench.runs_well(self, title: Str, trial: Trial, least_agreed: Int = 0) -> Bool {
  Score { agreed, failed, misleading } = @score(trial)
  Console.print(
    "{title.pad_end(40)} {agreed} agreed, {failed} failed, {misleading} misleading, of {@seeds}"
  )
  100 * failed <= most_failed * @seeds
    and 100 * misleading <= most_misleading * @seeds
    and 100 * agreed >= least_agreed * @seeds
}

fn named(take position: List<F64>, width: F64) -> Peak {
  Peak { widths: List.filled(position.size, width), position }
}

fn walk(width: F64) -> Trial {
  tips: List<List<F64>> = [[0.0, 0.0, 0.0], [pi, pi, 0.0], [pi, 0.0, pi], [0.0, pi, pi]]
  peaks = tips.map(tip => named(tip, width))
  Trial { shape: :walk, box: List.filled(3, (0.0, pi)), peaks, exact: 1.393204 }
}

fn lattice(dimensions: Size, width: F64, exact: F64) -> Trial {
  peaks: List<Peak> = [named(List.filled(dimensions, 0.0), width)]
  Trial { shape: :lattice, box: List.filled(dimensions, (-pi, pi)), peaks, exact }
}

fn inverse_distance(take tip: List<F64>, width: F64, exact: F64) -> Trial {
  box = List.filled(tip.size, (0.0, 1.0))
  Trial { box, peaks: [named(tip, width)], shape: :inverse_distance(tip), exact }
}

fn Bench.textbook_spikes(self) -> List<Bool> {
  reused = Trial { ..lattice(4, 0.01, 0.309867), is_reused: true }
  [
    @runs_well("the walk, named 0.01", walk(0.01), usually),
    @runs_well("the walk, named 0.03", walk(0.03)),
    @runs_well("the walk, named 0.1", walk(0.1)),
    @runs_well("the lattice in 3, named 0.01", lattice(3, 0.01, 0.505462), 80),
    @runs_well("the lattice in 3, named 0.03", lattice(3, 0.03, 0.505462), 80),
    @runs_well("the lattice in 4, named 0.01", lattice(4, 0.01, 0.309867), usually),
    @runs_well("the lattice in 4, named 0.03", lattice(4, 0.03, 0.309867), usually),
    @runs_well("the lattice in 4, from a saved grid", reused, usually),
    @runs_well("1 / r in 2", inverse_distance([0.5, 0.5], 0.01, 3.525494), usually),
    @runs_well("1 / r in 3", inverse_distance([0.5, 0.5, 0.5], 0.01, 2.380077), usually),
  ]
}

fn main() -> u8 {
  [argument] = Env.args() else panic("give the number of seeds")
  bench = Bench { seeds: argument.to_int() else panic("not a number") }
  passed = bench.textbook_spikes()
  for at, has_passed in passed {
    if not has_passed { Log.line("line {at + 1} is outside its limits") }
  }

  if passed.has(false) { 1 } else { 0 }
}
