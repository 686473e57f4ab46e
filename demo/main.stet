// Integrates a narrow peak in six dimensions, first with uniform points and then with learning.
// It then draws the learned grid, and reuses it for a slightly different peak.

import math { pi }
import random
import vegas { Estimate, Options }

const dimensions = 6
const budget = 200_000

// A bell whose top is at (0.25, 0.35, 0.45, …). Its integral is 1.
fn peak(point: [F64], width: F64) -> F64 {
  var exponent = 0.0
  for axis, x in point { exponent += ((x - 0.25 - 0.1 * F64(axis)) / width).powi(2) }
  (-exponent).exp() / (width * pi.sqrt()).powi(point.size)
}

fn report(title: Str, estimate: Estimate) {
  answer = "{estimate.integral.to_fixed(4)} ± {estimate.standard_error.to_fixed(4)}"
  judgment = "consistency {estimate.consistency.to_fixed(2)}, {estimate.verdict.name}"
  Console.print("{title.pad_end(16)}{answer}  {judgment}")
}

// Draws how many edges fall in each fiftieth of an axis from 0 to 1.
fn density_chart(edges: [F64]) -> Text {
  var counts = [0; 50]
  for edge in edges { counts[(edge * 50.0).to_int_clamped(0, 49)] += 1 }

  bars = ["▁", "▂", "▃", "▄", "▅", "▆", "▇", "█"]
  tallest = counts.max() else 1
  counts.map(count => bars[count * 7 / tallest]).join("")
}

fn main() {
  var rng = random.new(2027)
  box = [(0.0, 1.0); dimensions]
  Console.print("The exact integral is 1.")

  plain = Options { learning_rounds: 0, max_cells: 1 }
  report("Uniform points", vegas.integrate(x => peak(x, 0.05), box, budget, edit rng, plain))

  learned = vegas.integrate(x => peak(x, 0.05), box, budget, edit rng)
  report("With learning", learned)

  no_learning = Options { learning_rounds: 0 }
  reused =
    vegas.integrate_from(x => peak(x, 0.048), learned.grid, budget / 10, edit rng, no_learning)
  report("Grid reused", reused)

  Console.print("\nWhere the grid puts its points:")
  for axis, edges in learned.grid.edges() { Console.print("axis {axis}  {density_chart(edges)}") }
}
