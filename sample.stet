// What a round knows of one call of the function.

import ./per_bell { BellId }
import ./wide { Wide }

// A point is placed in a cell by the grid's bins, or drawn from a bell, or is the scout of a peak.
pub type Origin = cell | bell(BellId) | scout(Size)

pub data Sample {
  origin: Origin,

  // The point, and the bin that it's in on each axis.
  point: [F64],
  bins: [Int],

  // One over the density of all the round's points there.
  weight: Wide,

  // How many points it stands for. That's under 1 in a cell that has more than its share of them.
  stands_for: F64,

  // What the function gave there.
  height: F64,
}

// The weighted value. A scout's is 0, since it adds nothing to the integral.
pub inline fn Sample.value(self) -> Wide {
  @weight.times(if @origin is :scout(_) { 0.0 } else { @height })
}

// The mean of this over a round's points estimates the volume of the box.
pub inline fn Sample.volume(self) -> Wide { @weight.times(@stands_for) }
