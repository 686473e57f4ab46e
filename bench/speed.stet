// Times large runs on a function that costs almost nothing, so that what's left is the package's
// own work. It exits with 1 if an answer is wrong.

import math
import random
import vegas

// The integral of the mean coordinate over the unit cube is 1/2.
fn is_right(dimensions: Size, budget: Int) -> Bool {
  var rng = random.new(1)
  box = List.filled(dimensions, (0.0, 1.0))
  start = Clock.monotonic()
  found = vegas.integrate(x => math.sum(x) / F64(x.size), box, budget, edit rng)
  nanoseconds = (Clock.monotonic() - start).float_seconds() * 1e9 / F64(found.evaluations)

  Console.print(
    "{budget.with_commas()} evaluations in {dimensions.with_noun("dimension", "dimensions")}: "
      + "{nanoseconds.to_fixed(0)} ns each, {found.integral} ± {found.standard_error}"
  )

  found.integral.is_near(0.5, 4.0 * found.standard_error) and found.verdict == :agree
}

fn main() -> u8 {
  sizes = [(1, 100_000_000), (8, 50_000_000), (100, 2_000_000), (2_000, 100_000)]
  if sizes.all(((dimensions, budget)) => is_right(dimensions, budget)) { 0 } else { 1 }
}
