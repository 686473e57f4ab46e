// Runs trials with many seeds, and prints a line for each.

import cores
import random { Rng }
import vegas { Estimate, NotFinite }
import ./score { Limits, Score }
import ./trial { Trial }

pub data Bench {
  // The seeds run from 1 to this.
  seeds: Size = 100,

  // Whether each trial is also run with a wanted error of 0.01. The runs that mislead or fail are
  // then the more of the two ways.
  also_hurries: Bool = false,
}

pub fn seeds_from_arguments() -> Size {
  [argument] = Env.args() else panic("give the number of seeds")
  Size.of(argument.to_int() else panic("not a number")) else panic("not a count")
}

pub fn Bench.all_seeds(self) -> List<Int> { List.filled_by(@seeds, at => at + 1) }

// A run that failed is none.
pub fn Bench.runs(self, trial: Trial) -> List<Estimate?> {
  cores.map(@all_seeds(), seed => some(trial.run(seed)) catch NotFinite(_) { none })
}

pub fn score_of(runs: [Estimate?], exact: F64) -> Score {
  var score = Score {}
  for run in runs {
    if run is some(found) { score.add(found, exact) } else { score.add_failure() }
  }

  score
}

fn Bench.score(self, trial: Trial) -> Score {
  plain = score_of(@runs(trial), trial.exact)
  if not @also_hurries { return plain }

  hurried = score_of(@runs(trial.hurried()), trial.exact)
  Score {
    ..plain,
    misleading: max(plain.misleading, hurried.misleading),
    failed: max(plain.failed, hurried.failed),
  }
}

// Prints the score, and returns whether it's within the limits.
pub fn report(title: Str, score: Score, limits: Limits = Limits {}) -> Bool {
  Console.print("{title.pad_end(52)} {score}")
  score.is_within(limits)
}

pub fn Bench.holds(self, title: Str, trial: Trial, limits: Limits = Limits {}) -> Bool {
  report(title, @score(trial), limits)
}

// Draws this many trials. The limits hold for each by itself, since a mean over the kind would hide
// a bad one.
pub fn Bench.kind_holds(self, title: Str, trials: Size, draw: fn(edit Rng) -> Trial) -> Bool {
  var rng = random.new(0), worst = 0, all_hold = true
  for _ in 0..trials {
    trial = draw(edit rng)
    score = @score(trial)
    worst = max(worst, score.misleading)
    if not score.is_within(Limits {}) {
      Log.line("{trial}: {score}")
      all_hold = false
    }
  }

  Console.print("{title.pad_end(52)} at worst {worst} misleading, of {@seeds}")
  all_hold
}

// Each of `passed` is for one line that was printed.
pub fn exit_code(passed: [Bool]) -> u8 {
  for at, has_passed in passed {
    if not has_passed { Log.line("line {at + 1} is outside its limits") }
  }

  if passed.has(false) { 1 } else { 0 }
}
