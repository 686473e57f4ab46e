// Estimates integrals in many dimensions by learning where to sample.

pub module

import random { Rng }
import ./grid
import ./sampling { sample_round }
import ./tally

pub type Grid = grid.Grid
pub type BadBox = grid.BadBox
pub type NotFinite = sampling.NotFinite
pub type Round = tally.Round

// The budget doesn't allow two points in each round, so there could be no standard error.
pub data BudgetTooSmall { needed: Int }

pub BudgetTooSmall is Shown {
  fn text(self) -> Text { "the budget has to be at least {@needed} evaluations" }
}

// Estimates the integral of f over a box, which has a (low, high) pair for each axis. It calls f
// at most `budget` times, and only strictly inside the box. If f fails, so does this.
pub fn integrate<E>(
  f: fn([F64]) -> F64 fails E,
  box: [(F64, F64)],
  budget: Int,
  edit rng: Rng,
) -> Round fails BadBox | BudgetTooSmall | NotFinite | E {
  uniform = Grid.uniform(box)
  if budget < 2 { fail BudgetTooSmall { needed: 2 } }
  sample_round(f, uniform, budget, edit rng).round()
}
