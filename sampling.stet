// Runs one round. This is the only module that calls the user's function.

import random { Rng }
import ./grid { Grid }
import ./tally { Tally }
import ./wide { Wide }

// The function gave NaN or an infinity at this point.
pub data NotFinite { point: List<F64>, value: F64 }

pub NotFinite is Shown {
  fn text(self) -> Text { "the function gave {@value} at {@point}" }
}

fn evaluate<E>(f: fn([F64]) -> F64 fails E, point: [F64]) -> F64 fails NotFinite | E {
  value = f(point)
  if not value.is_finite() { fail NotFinite { point, value } }
  value
}

// Passes `observe` each point's bins and its weighted value.
pub fn sample_round<E>(
  f: fn([F64]) -> F64 fails E,
  grid: Grid,
  size: Int,
  edit rng: Rng,
  observe: fn([Int], Wide),
) -> Tally fails NotFinite | E {
  mapping = grid.mapping()
  var tally = Tally.new(), sample = mapping.blank_sample()
  var unit_point = List.filled(grid.dimensions(), 0.0)
  for _ in 0..size {
    for edit share in unit_point { share = rng.float() }
    weight = mapping.place(unit_point, edit sample)
    value = weight.times(evaluate(f, sample.point))
    tally.add(value)
    observe(sample.bins, value)
  }

  tally.finish_cell()
  tally
}
