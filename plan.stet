// Shares a round's points between the box as a whole and the bells around its peaks.

import math
import ./grid { Grid }
import ./per_bell { PerBell }
import ./strata { Strata, cell_count, least_points, share_out }

pub data Plan { box: Int, bells: PerBell<Int> }

// A peak needs two points for each of its bells, and one more keeps the box its tenth.
pub fn least_round_size(peaks: Size) -> Int { least_points + (2 * least_points + 1) * peaks }

// The box always gets this many of a round's points, whatever was learned.
pub fn least_box_points(round_size: Int, peaks: Size) -> Int {
  if peaks == 0 { round_size } else { max(least_points, round_size.ceil_div(10)) }
}

pub fn Plan.new(grid: Grid, round_size: Int) -> Plan {
  require round_size >= least_round_size(grid.targets.size)

  claim result.box + result.bells.named.sum() + result.bells.learned.sum() == round_size
  claim result.bells.named.size == grid.targets.size
  claim result.bells.learned.size == grid.targets.size
  claim result.box >= 2 and 10 * result.box >= round_size
  claim every count in result.bells.named + result.bells.learned { count >= 2 }
  claim every count in result.bells.named { count >= round_size / 20 / grid.targets.size }

  peaks = grid.targets.size
  if peaks == 0 {
    return Plan { box: round_size, bells: PerBell { named: [], learned: [] } }
  }

  named = List.filled(peaks, max(least_points, round_size / 20 / peaks))
  kept_for_box = least_box_points(round_size, peaks) - least_points
  shares = grid.targets.map(target => target.share)
  weights = ([1.0 - math.sum(shares)] + shares).map(weight_of)
  counts = share_out(round_size - named.sum() - kept_for_box, weights)
  Plan { box: kept_for_box + counts[0], bells: PerBell { named, learned: counts[1..] } }
}

pub fn Plan.points(self) -> Int { @box + @bells.named.sum() + @bells.learned.sum() }

// How many points each bell gets, and then each cell.
pub fn Plan.counts(self, strata: Strata) -> List<Int> {
  proved require every count in @bells.named + @bells.learned { count >= 2 }

  spec of_bells = @bells.named + @bells.learned

  claim result.size == of_bells.size + cell_count(strata.slices)
  claim result[..of_bells.size] == of_bells
  claim result.sum() == @box + of_bells.sum() and every count in result { count >= 2 }

  @bells.in_order() + strata.allocate(@box)
}

fn weight_of(share: F64) -> Int {
  1 + ((share * 1e12).round().to_int(0, 1 << 40) else panic("a share is from 0 to 1"))
}
