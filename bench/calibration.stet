// Integrates hard functions with many seeds, and checks the errors against the exact answers. It
// exits with 1 if any is less accurate, or less honest about its error, than it should be.

import math { pi }
import random
import vegas
import ./common/normal { normal }
import ./common/runner { exit_code }

const runs = 100
const budget = 100_000

// Each is over the unit cube, and is scaled so that its integral is 1.
table Problem      | dimensions: Int | allowed_error: F64 | has_jump: Bool {
  needle           | 1               | 1e-3               | false
  sharp_peak       | 4               | 4e-3               | false
  sharp_peak_in_10 | 10              | 8e-3               | false
  peak_in_30       | 30              | 2e-2               | false
  two_peaks        | 4               | 1e-2               | false
  long_tails       | 6               | 1e-3               | false
  smooth           | 5               | 1e-4               | false
  smooth_in_100    | 100             | 2e-4               | false
  waves            | 5               | 2e-2               | false
  infinite_sides   | 2               | 2e-3               | false
  ball             | 3               | 1e-2               | true
  step             | 1               | 3e-4               | true
}

fn Problem.value(self, x: [F64]) -> F64 {
  match self {
    :needle => normal(x, 0.45, 0.001)
    :sharp_peak | :sharp_peak_in_10 => normal(x, 0.45, 0.01)
    :peak_in_30 => normal(x, 0.45, 0.08)
    :two_peaks => (normal(x, 0.3, 0.05) + normal(x, 0.7, 0.05)) / 2.0
    :long_tails => product(x, t => 0.01 / (1e-4 + (t - 0.5).powi(2)) / (2.0 * 50.0.atan()))
    :smooth => product(x, t => t + 0.5)
    :smooth_in_100 => product(x, t => 0.8 + 0.4 * t)
    :waves => (3.0 * math.sum_of(x, t => t - 0.5)).cos() / (1.5.sin() / 1.5).powi(x.size)
    :infinite_sides => 0.25 / (x[0] * (1.0 - x[1])).sqrt()
    :ball => if squared_distance(x, 0.4) < 0.01 { 750.0 / pi } else { 0.0 }
    :step => if x[0] < 0.3137 { 1.0 / 0.3137 } else { 0.0 }
  }
}

fn squared_distance(x: [F64], center: F64) -> F64 { math.sum_of(x, t => (t - center).powi(2)) }

fn product(x: [F64], factor: fn(F64) -> F64) -> F64 {
  var result = 1.0
  for t in x { result *= factor(t) }
  result
}

fn passes(problem: Problem) -> Bool {
  box = List.filled(problem.dimensions, (0.0, 1.0))
  var squared_errors = 0.0, within_one = 0, within_two = 0, disagreed = 0, gave_up = 0
  for run in 0..runs {
    var rng = random.stream(Int(problem), run)
    found = vegas.integrate(x => problem.value(x), box, budget, edit rng)
    error = (found.integral - 1.0).abs()
    if found.verdict != :too_few_hits { squared_errors += error * error }
    within_one += Int(error <= found.standard_error)
    within_two += Int(error <= 2.0 * found.standard_error)
    disagreed += Int(found.verdict == :disagree)
    gave_up += Int(found.verdict == :too_few_hits)
  }

  typical_error = (squared_errors / F64(runs - gave_up)).sqrt()
  Console.print(
    "{problem.name.pad_end(17)} error {typical_error.to_fixed(6)}, "
      + "{within_one} within 1 sigma, {within_two} within 2, {disagreed} disagreed, {gave_up} had too few hits"
  )

  // Honest errors give about 68, 95 and 1, and the limits allow for chance. A round can miss a jump
  // and so understate its own error, in which case the rounds ought to disagree.
  typical_error <= problem.allowed_error
    and 55 <= within_one <= 85
    and within_two >= 88
    and (problem.has_jump or disagreed <= 6)
    and gave_up <= 6
}

fn main() -> u8 { exit_code(Problem.all.map(passes)) }
