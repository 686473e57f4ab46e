// Runs one round. This is the only module that calls the user's function.

import random { Rng }
import ./bell { Bell }
import ./grid { Grid, Location, Mapping }
import ./mixture { Mixture }
import ./per_bell { PerBell }
import ./plan { Plan }
import ./sample { Origin, Sample }
import ./scouts { Scouts }
import ./strata { Strata, cell_count, cell_number, first_cell, is_cell }
import ./tally { Round, Tally }
import ./wide { Wide }

// The function gave NaN or an infinity at this point.
pub data NotFinite { point: List<F64>, value: F64 }

pub NotFinite is Shown {
  fn text(self) -> Text { "the function gave {@value} at {@point}" }
}

pub fn evaluate<E>(f: fn([F64]) -> F64 fails E, point: [F64]) -> F64 fails NotFinite | E {
  value = f(point)
  if not value.is_finite() { fail NotFinite { point, value } }
  value
}

// Samples every bell and then every cell, and tells the strata how noisy each cell was. `observe`
// is passed each sample, its weighted value and its share of its cell or bell.
pub fn sample_round<E>(
  f: fn([F64]) -> F64 fails E,
  grid: Grid,
  scouts: Scouts,
  edit strata: Strata,
  edit rng: Rng,
  observe: fn(Sample, Wide, F64),
) -> Round fails NotFinite | E {
  require strata.slices.size == grid.dimensions()

  claim strata.round_size == old strata.round_size
  claim evaluate.calls.size <= old strata.round_size except [f, observe]
  claim if succeeds { evaluate.calls.size == strata.round_size } except [f, observe]
  claim if succeeds { evaluate never failed } except [f, observe]

  // The function is given the point that this grid has just placed, or drawn from one of its bells.
  claim before evaluate(_, point) {
    last Placer.place(placer, _, _, _, placed) returned _
      and identical(placer.mapping.grid, grid)
      and identical(placed.point, point)
  } except [f, observe]

  // It goes through all the cells, each in its turn.
  claim before Strata.next_cell(_, left) {
    is_cell(left, old strata.slices)
      and cell_number(left, old strata.slices) == Strata.next_cell.calls.size
  } except [f, observe]

  claim if succeeds { Strata.next_cell.calls.size == cell_count(strata.slices) } except [f, observe]

  plan = Plan.new(grid, strata.round_size)
  placer = Placer.new(grid, plan, scouts, strata.slices)
  var tally = Tally.new(), location = placer.mapping.blank_location()
  var cell = List.filled(grid.dimensions(), 0), scratch = List.filled(grid.dimensions(), 0.0)

  bell_ids = plan.bells.ids()
  bells = bell_ids.size
  counts = plan.counts(strata)
  points_per_cell = F64(plan.box) / F64(strata.cells())
  proof first_cell(cell, strata.slices)
  for at, count in counts {
    invariant evaluate.calls.size == counts[..at].sum()
    invariant Strata.next_cell.calls.size == max(at - bells, 0) and is_cell(cell, strata.slices)
    invariant at == counts.size or cell_number(cell, strata.slices) == max(at - bells, 0)

    share = 1.0 / F64(count)
    stands_for = if at < bells { 1.0 } else { share * points_per_cell }
    for done in 0..count {
      invariant evaluate.calls.size == counts[..at].sum() + done

      origin: Origin = if at < bells { scouts.origin_in(bell_ids[at], done) } else { :cell }
      weight = placer.place(origin, cell, edit rng, edit location, edit scratch)
      height = evaluate(f, location.point)
      sample = Sample {
        origin,
        point: location.point,
        bins: location.bins,
        weight,
        stands_for,
        height,
      }

      value = sample.value()
      tally.add(value, height)
      observe(sample, value, share)
    }

    if at < bells {
      tally.finish(F64(strata.cells()) * F64(count) / F64(plan.box))
    } else {
      tally.finish_cell()
      strata.next_cell(edit cell)
    }
  }

  if bells > 0 { tally.allow_for_one_point_in(strata.round_size) }
  strata.record(tally.variances)
  tally.round()
}

// Picks a round's points, and weighs them.
type Placer {
  mapping: Mapping,
  mixture: Mixture,
  bells: PerBell<Bell>,
  scouts: Scouts,
  slice_widths: List<F64>,
}

fn Placer.new(grid: Grid, plan: Plan, scouts: Scouts, slices: [Int]) -> Placer {
  claim identical(result.mapping.grid, grid)

  points = F64(plan.points())
  shares = PerBell.filled_by(grid.targets.size, id => {
    F64(plan.bells.of(id) - scouts.taken_from(id)) / points
  })

  Placer {
    mapping: grid.mapping(),
    mixture: Mixture.new(grid, F64(plan.box) / points, shares),
    bells: grid.bells(),
    scouts,
    slice_widths: slices.map(count => 1.0 / F64(count)),
  }
}

// Moves the location to a random point of its bell, or else of this cell. Returns its weight.
inline fn Placer.place(
  self,
  origin: Origin,
  cell: [Int],
  edit rng: Rng,
  edit location: Location,
  edit scratch: [F64],
) -> Wide {
  claim @mapping.grid.encloses(location.point)
  claim if origin is :cell {
    last Mapping.place(used, _, placed) returned _
      and identical(used.grid, @mapping.grid)
      and identical(placed.point, location.point)
  } else {
    last Mapping.draw(used, _, _, _, placed) returned _
      and identical(used.grid, @mapping.grid)
      and identical(placed.point, location.point)
  }

  grid_weight = match origin {
    :bell(id) => @mapping.draw(@bells.of(id), edit rng, edit scratch, edit location)
    :scout(peak) => @mapping.draw(@scouts.bells[peak], edit rng, edit scratch, edit location)
    :cell => {
      for axis, edit position in scratch {
        position = (F64(cell[axis]) + rng.float()) * @slice_widths[axis]
      }

      @mapping.place(scratch, edit location)
    }
  }

  if @bells.named.is_empty() {
    grid_weight
  } else {
    @mixture.weight(location.point, grid_weight, edit scratch)
  }
}
