// Runs one round. This is the only module that calls the user's function.

import random { Rng }
import ./grid { Grid, Mapping, Sample }
import ./strata { Strata, cell_count, cell_number, first_cell, is_cell }
import ./tally { Round, Tally }
import ./wide { Wide }

// The function gave NaN or an infinity at this point.
pub data NotFinite { point: List<F64>, value: F64 }

pub NotFinite is Shown {
  fn text(self) -> Text { "the function gave {@value} at {@point}" }
}

pub fn evaluate<E>(f: fn([F64]) -> F64 fails E, point: [F64]) -> F64 fails NotFinite | E {
  value = f(point)
  if not value.is_finite() { fail NotFinite { point, value } }
  value
}

// Samples every cell, and tells the strata how noisy each was. `observe` is passed each point with
// its bins, its weighted value and its share of its cell.
pub fn sample_round<E>(
  f: fn([F64]) -> F64 fails E,
  grid: Grid,
  edit strata: Strata,
  edit rng: Rng,
  observe: fn(Sample, Wide, F64),
) -> Round fails NotFinite | E {
  require strata.slices.size == grid.dimensions()

  claim strata.round_size == old strata.round_size
  claim evaluate.calls.size <= old strata.round_size except [f, observe]
  claim if succeeds { evaluate.calls.size == strata.round_size } except [f, observe]
  claim if succeeds { evaluate never failed } except [f, observe]

  // The function is given the point that this grid has just placed.
  claim before evaluate(_, point) {
    last Mapping.place(placer, _, placed) returned _
      and identical(placer.grid, grid)
      and identical(placed.point, point)
  } except [f, observe]

  // It goes through all the cells, each in its turn.
  claim before Strata.next_cell(_, left) {
    is_cell(left, old strata.slices)
      and cell_number(left, old strata.slices) == Strata.next_cell.calls.size
  } except [f, observe]

  claim if succeeds { Strata.next_cell.calls.size == cell_count(strata.slices) } except [f, observe]

  mapping = grid.mapping()
  slice_widths = strata.slices.map(slices => 1.0 / F64(slices))
  var tally = Tally.new(), sample = mapping.blank_sample()
  var cell = List.filled(grid.dimensions(), 0), unit_point = List.filled(grid.dimensions(), 0.0)

  counts = strata.allocate()
  proof first_cell(cell, strata.slices)
  for at, count in counts {
    invariant evaluate.calls.size == counts[..at].sum() and Strata.next_cell.calls.size == at
    invariant is_cell(cell, strata.slices)
    invariant at == counts.size or cell_number(cell, strata.slices) == at

    share = 1.0 / F64(count)
    for done in 0..count {
      invariant evaluate.calls.size == counts[..at].sum() + done

      for axis, edit position in unit_point {
        position = (F64(cell[axis]) + rng.float()) * slice_widths[axis]
      }

      weight = mapping.place(unit_point, edit sample)
      value = weight.times(evaluate(f, sample.point))
      tally.add(value)
      observe(sample, value, share)
    }

    tally.finish_cell()
    strata.next_cell(edit cell)
  }

  strata.record(tally.variances)
  tally.round()
}
