// Times large runs on a function that costs almost nothing, so that what's left is the package's
// own work. It exits with 1 if an answer is wrong.

import math
import random
import vegas

// The integral of the mean coordinate over the unit cube is 1/2. The peaks are all wrong. They're
// narrow, since in many dimensions a wide one could hide too much for the run to agree.
fn is_right(dimensions: Size, budget: Int, peak_count: Size) -> Bool {
  var rng = random.new(1)
  box = List.filled(dimensions, (0.0, 1.0))
  peaks = List.filled_by(peak_count, at => vegas.Peak {
    position: List.filled(dimensions, (F64(at) + 0.5) / F64(peak_count)),
    widths: List.filled(dimensions, 0.001),
  })

  start = Clock.monotonic()
  found = vegas.integrate_with_peaks(x => math.sum(x) / F64(x.size), box, peaks, budget, edit rng)
  nanoseconds = (Clock.monotonic() - start).float_seconds() * 1e9 / F64(found.evaluations)

  Console.print(
    "{budget.with_commas()} evaluations in {dimensions.with_noun("dimension", "dimensions")}, "
      + "with {peak_count.with_noun("peak", "peaks")}: "
      + "{nanoseconds.to_fixed(0)} ns each, {found.integral} ± {found.standard_error}"
  )

  found.integral.is_near(0.5, 4.0 * found.standard_error) and found.verdict == :agree
}

// A summary after each of a million rounds would take hours. With two points each, they disagree.
fn runs_every_round(wanted_error: vegas.WantedError) -> Bool {
  var rng = random.new(1)
  options = vegas.Options { learning_rounds: 0, measuring_rounds: 1_000_000, wanted_error }
  start = Clock.monotonic()
  found = vegas.integrate(x => x[0], [(0.0, 1.0)], 2_000_000, edit rng, options)
  Console.print("a million rounds, wanting {wanted_error}: {Clock.monotonic() - start}")
  found.rounds.size == 1_000_000 and found.verdict == :disagree
}

fn main() -> u8 {
  sizes = [
    (1, 100_000_000, 0),
    (8, 50_000_000, 0),
    (100, 2_000_000, 0),
    (2_000, 100_000, 0),
    (8, 2_000_000, 1),
    (100, 200_000, 1),
    (2, 120_000, 1_000),
  ]
  if sizes.all(((dimensions, budget, peaks)) => is_right(dimensions, budget, peaks))
      and runs_every_round(1e-9)
      and runs_every_round(0.1) {
    0
  } else {
    1
  }
}
