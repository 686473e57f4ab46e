// Keeps track of how much of the box the points stand for, to judge how much of a flat background
// they missed.
//
// A grid that has crowded onto a peak seldom puts a point far from it on several axes at once, yet
// that's where most of the box is. The points' volumes then add up to less than the box's.

import ./extremes { Extremes, Ranked }
import ./sample { Sample }
import ./wide { Unit, Wide }

// A shortfall in the volume counts if it's this many of its standard errors.
const least_shortfall = 3.0

// The outposts are the points with the largest volumes, which are the farthest from any peak.
const most_outposts = 30

// A peak's own slopes keep falling. So there's only a background if this many of the lowest
// outposts rise above the very lowest by at most this many times its size.
const level_outposts = 5
const most_rise = 3.0

type Outpost { volume: F64, height: F64 }

Outpost is Ranked {
  fn rank(self) -> F64 { @volume }
}

pub type Background {
  // The volumes are in this unit, which is about the size of the box.
  unit: Unit,
  box: F64,
  volumes: F64 = 0.0,
  squares: F64 = 0.0,

  outposts: Extremes<Outpost> = Extremes.new(most_outposts, above: 0.0),

  // The height of the largest size, whose sign says which way the peak points.
  tallest: F64 = 0.0,
}

pub fn Background.new(box_volume: Wide) -> Background {
  var unit = Unit.new()
  _ = unit.grow_for(box_volume)
  Background { unit, box: unit.measure(box_volume) }
}

pub inline fn Background.add(edit self, sample: Sample) {
  volume = @unit.measure(sample.volume())
  @volumes += volume
  @squares += volume * volume
  if sample.height.abs() > @tallest.abs() { @tallest = sample.height }
  if @outposts.wants(volume) { @outposts.add(Outpost { volume, height: sample.height }) }
}

// What the background holds in the volume that a run of this many measuring points left out.
pub fn Background.missed(self, all_points: Size) -> F64 {
  shortfall = @box * F64(all_points) - @volumes
  if shortfall <= least_shortfall * @squares.sqrt() { return 0.0 }

  (@unit.log_size(shortfall / F64(all_points)) + @level().ln()).exp()
}

// The size of the height that the function levels off at, or 0 if it doesn't.
fn Background.level(self) -> F64 {
  heights = @outposts.unordered().map(outpost => @tallest.sign() * outpost.height).sorted()
  higher = heights.get(level_outposts - 1) else return 0.0
  size = heights[0].abs()
  if higher - heights[0] <= most_rise * size { size } else { 0.0 }
}
