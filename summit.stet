// Keeps the points where |f| was highest, to judge how much of the integral lies above them.
//
// Near a steep corner, the heights say little about the distance from any one face. But the volumes
// of the points down to some height add up to the volume in which |f| is at least that high. If
// the height goes on rising as a steep power of that volume, much is left in what no point reached.

import math
import ./extremes { Extremes, Ranked }
import ./sample { Sample }
import ./wide { Unit, Wide }

// The power is measured from the tip, which is this many of the highest points, to the foot.
const tip_points = 10

// With fewer points in the foot, the power is too noisy. With more, or with over a tenth of a run's
// points, it takes in the slopes of any ordinary peak.
const most_foot_points = 500

// Up to this power, the standard error allows for what wasn't sampled. It's higher than at a face,
// since it's measured more roughly.
const mild_power = 0.65

// This is steep enough to refuse a corner, and the slopes of a bounded peak can look far steeper.
const steepest_power = 0.9

// A run that has missed part of a corner has also found too little volume at its tip, and so too
// low a power. bench/hidden_parts.stet checks this allowance.
const allowance = 5.0

type Point { size: F64, volume: Wide }

Point is Ranked {
  fn rank(self) -> F64 { @size }
}

pub type Summit { highest: Extremes<Point> = Extremes.new(most_foot_points, above: 0.0) }

pub fn Summit.new() -> Summit { Summit {} }

pub inline fn Summit.add(edit self, sample: Sample) {
  size = sample.height.abs()

  // A point with no weight is in a bin of no width.
  if @highest.wants(size) and not sample.weight.is_zero() {
    @highest.add(Point { size, volume: sample.volume() })
  }
}

// Follows the power up from the tip, for a run of this many measuring points. What it adds to a
// mild power, times the allowance, may have been missed.
pub fn Summit.missed(self, all_points: Size) -> F64 {
  points = @highest.highest_first()
  foot = points.first_items(all_points / 10)
  if foot.size <= tip_points { return 0.0 }

  tip = foot[..tip_points]
  (fall, span) = (log_lowest(tip) - log_lowest(foot), log_volume(foot) - log_volume(tip))
  if fall <= mild_power * max(span, 0.0) { return 0.0 }

  power = if fall < steepest_power * span { fall / span } else { steepest_power }
  level = (log_lowest(tip) + log_volume(tip) - F64(all_points).ln()).exp()
  allowance * level * (1.0 / (1.0 - power) - 1.0 / (1.0 - mild_power))
}

// The points are in order, with the highest first.
fn log_lowest(points: [Point]) -> F64 { points[points.size - 1].size.ln() }

fn log_volume(points: [Point]) -> F64 {
  var unit = Unit.new()
  for point in points { _ = unit.grow_for(point.volume) }
  unit.log_size(math.sum_of(points, point => unit.measure(point.volume)))
}
