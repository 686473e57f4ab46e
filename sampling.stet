// Runs one round. This is the only module that calls the user's function.

import random { Rng }
import ./bell { Bell }
import ./grid { Grid, Mapping, Sample }
import ./mixture { Mixture }
import ./plan { Plan }
import ./strata { Strata, cell_count, cell_number, first_cell, is_cell }
import ./tally { Round, Tally }
import ./wide { Wide }

// The function gave NaN or an infinity at this point.
pub data NotFinite { point: List<F64>, value: F64 }

pub NotFinite is Shown {
  fn text(self) -> Text { "the function gave {@value} at {@point}" }
}

pub fn evaluate<E>(f: fn([F64]) -> F64 fails E, point: [F64]) -> F64 fails NotFinite | E {
  value = f(point)
  if not value.is_finite() { fail NotFinite { point, value } }
  value
}

// Samples every bell and then every cell, and tells the strata how noisy each cell was. `observe`
// is passed each sample, its weighted value and its share of its cell or bell.
pub fn sample_round<E>(
  f: fn([F64]) -> F64 fails E,
  grid: Grid,
  edit strata: Strata,
  edit rng: Rng,
  observe: fn(Sample, Wide, F64),
) -> Round fails NotFinite | E {
  require strata.slices.size == grid.dimensions()

  claim strata.round_size == old strata.round_size
  claim evaluate.calls.size <= old strata.round_size except [f, observe]
  claim if succeeds { evaluate.calls.size == strata.round_size } except [f, observe]
  claim if succeeds { evaluate never failed } except [f, observe]

  plan = Plan.new(grid, strata.round_size)
  points = F64(strata.round_size)
  var mixture = Mixture.new(grid, F64(plan.box) / points, plan.bells.map(n => F64(n) / points))
  var tally = Tally.new()
  for at, bell in grid.bells() {
    invariant evaluate.calls.size == plan.bells[..at].sum()

    sample_bell(f, grid, bell, at, plan.bells[at], edit mixture, edit rng, edit tally, observe)
    tally.finish(F64(strata.cells()) * F64(plan.bells[at]) / F64(plan.box))
  }

  sample_cells(f, grid, strata, plan.box, edit mixture, edit rng, edit tally, observe)
  strata.record(tally.variances)
  if not grid.targets.is_empty() { tally.allow_for_one_point_in(strata.round_size) }
  tally.round()
}

fn sample_cells<E>(
  f: fn([F64]) -> F64 fails E,
  grid: Grid,
  strata: Strata,
  points: Int,
  edit mixture: Mixture,
  edit rng: Rng,
  edit tally: Tally,
  observe: fn(Sample, Wide, F64),
) fails NotFinite | E {
  require strata.slices.size == grid.dimensions(), points >= 0

  claim evaluate.calls.size <= points except [f, observe]
  claim if succeeds { evaluate.calls.size == points } except [f, observe]
  claim if succeeds { evaluate never failed } except [f, observe]

  // The function is given the point that this grid has just placed.
  claim before evaluate(_, point) {
    last Mapping.place(placer, _, placed) returned _
      and identical(placer.grid, grid)
      and identical(placed.point, point)
  } except [f, observe]

  // It goes through all the cells, each in its turn.
  claim before Strata.next_cell(_, left) {
    is_cell(left, strata.slices) and cell_number(left, strata.slices) == Strata.next_cell.calls.size
  } except [f, observe]

  claim if succeeds { Strata.next_cell.calls.size == cell_count(strata.slices) } except [f, observe]

  mapping = grid.mapping()
  has_peaks = not grid.targets.is_empty()
  slice_widths = strata.slices.map(slices => 1.0 / F64(slices))
  var sample = mapping.blank_sample()
  var cell = List.filled(grid.dimensions(), 0), unit_point = List.filled(grid.dimensions(), 0.0)

  counts = strata.allocate(points)
  proof first_cell(cell, strata.slices)
  for at, count in counts {
    invariant evaluate.calls.size == counts[..at].sum() and Strata.next_cell.calls.size == at
    invariant is_cell(cell, strata.slices)
    invariant at == counts.size or cell_number(cell, strata.slices) == at

    share = 1.0 / F64(count)
    for done in 0..count {
      invariant evaluate.calls.size == counts[..at].sum() + done

      for axis, edit position in unit_point {
        position = (F64(cell[axis]) + rng.float()) * slice_widths[axis]
      }

      grid_weight = mapping.place(unit_point, edit sample)
      weight = if has_peaks { mixture.weight(sample.point, grid_weight) } else { grid_weight }
      sample.height = evaluate(f, sample.point)
      value = weight.times(sample.height)
      tally.add(value)
      observe(sample, value, share)
    }

    tally.finish_cell()
    strata.next_cell(edit cell)
  }
}

// The bell is the one at this index of `Grid.bells`.
fn sample_bell<E>(
  f: fn([F64]) -> F64 fails E,
  grid: Grid,
  bell: Bell,
  index: Int,
  points: Int,
  edit mixture: Mixture,
  edit rng: Rng,
  edit tally: Tally,
  observe: fn(Sample, Wide, F64),
) fails NotFinite | E {
  require points >= 0

  claim evaluate.calls.size <= points except [f, observe]
  claim if succeeds { evaluate.calls.size == points } except [f, observe]
  claim if succeeds { evaluate never failed } except [f, observe]

  // The function is given the point that was just drawn from this bell.
  claim before evaluate(_, point) {
    last Mapping.draw(placer, used, _, _, placed) returned _
      and identical(placer.grid, grid)
      and identical(used, bell)
      and identical(placed.point, point)
  } except [f, observe]

  mapping = grid.mapping()
  var sample = Sample { ..mapping.blank_sample(), bell: index }
  var offsets = List.filled(grid.dimensions(), 0.0)
  for done in 0..points {
    invariant evaluate.calls.size == done

    grid_weight = mapping.draw(bell, edit rng, edit offsets, edit sample)
    sample.height = evaluate(f, sample.point)
    value = mixture.weight(sample.point, grid_weight).times(sample.height)
    tally.add(value)
    observe(sample, value, 1.0 / F64(points))
  }
}
