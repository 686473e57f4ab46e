// Weighs a point when the grid and the bells all draw from the same box.
//
// A point's weight is one over the density of all the round's points together, whichever of them
// drew it. So each place counts once, however the bells overlap and however wrong they are.

import ./bell { Bell }
import ./grid { Grid }
import ./per_bell { PerBell }
import ./wide { Wide }

// A density whose logarithm is this far below another's is lost in rounding their sum.
const negligible = 40.0

type Part { bell: Bell, log_share: F64, log_ceiling: F64 }

pub type Mixture { grid: read Grid, log_box_share: F64, parts: List<Part> }

// The shares are of the points.
pub fn Mixture.new(grid: Grid, box_share: F64, shares: PerBell<F64>) -> Mixture {
  from grid

  bells = grid.bells()
  parts = bells.ids().map(id => {
    bell = bells.of(id)
    Part { bell, log_share: shares.of(id).ln(), log_ceiling: bell.log_ceiling(grid.axes) }
  })

  Mixture { grid, log_box_share: box_share.ln(), parts }
}

// The weight of a point, given the weight that the grid alone would give it. `offsets` is room to
// work in, with an item for each axis.
pub fn Mixture.weight(self, point: [F64], grid_weight: Wide, edit offsets: [F64]) -> Wide {
  log_of_box = @log_box_share - grid_weight.log_size()
  if not log_of_box.is_finite() { return grid_weight }  // It's 0 in a bin of no width.

  Wide.exp(-@log_density(point, log_of_box, edit offsets))
}

// The logarithm of the bells' density at a point, plus a base that's given by its logarithm.
pub fn Mixture.log_density(self, point: [F64], log_base: F64, edit offsets: [F64]) -> F64 {
  var log_density = log_base
  for Part { bell, log_share, log_ceiling } in @parts {
    // Most bells are far away, which is much quicker to see than their density.
    fall = bell.fall(@grid.axes, point, edit offsets)
    if log_share + log_ceiling - fall <= log_density - negligible { continue }

    log_density =
      log_of_sum(log_density, log_share + bell.log_density(@grid.axes, point, edit offsets))
  }

  log_density
}

fn log_of_sum(log_a: F64, log_b: F64) -> F64 {
  max(log_a, log_b) + (-(log_a - log_b).abs()).exp().log1p()
}
