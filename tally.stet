// Adds up a round's weighted values, one cell after another. All cells have the same volume in the
// unit cube, so the integral is the mean of their means. A bell's points come before the cells, and
// count for as many cells as have that many points on average.

import math
import ./heights { Heights }
import ./wide { Unit, Wide }

// What one round found.
pub data Round {
  integral: F64,
  standard_error: F64,

  // The integral of |f|, which tells a small integral from a large one that cancels out.
  magnitude: F64,
}

pub type Tally {
  unit: Unit = Unit.new(),

  // What the finished cells and bells count for, in cells.
  volume: F64 = 0.0,

  // The mean of each finished bell and cell, times what it counts for.
  means: List<F64> = [],

  // The variance of one point in each finished cell.
  pub readonly variances: List<F64> = [],

  // The sum of the variances of the cells' means.
  total_variance: F64 = 0.0,

  // The sum of the cells' mean absolute values.
  total_magnitude: F64 = 0.0,

  // How many points the last finished cell had, and their heights.
  last_count: Int = 0,
  last_heights: Heights = Heights {},

  // The largest error that a jump between two cells could hide.
  hidden_error: F64 = 0.0,

  // The open cell's running moments, by Welford's method.
  count: Int = 0,
  mean: F64 = 0.0,
  squared_deviations: F64 = 0.0,
  absolute_sum: F64 = 0.0,

  heights: Heights = Heights {},
}

// No error is reported as less than this share of what was added up. Where a function is flat, its
// samples agree exactly, but the sums still round.
const rounding_error = 64.0 * F64.epsilon()

pub fn Tally.new() -> Tally { Tally {} }

// Records a weighted value, and what the function gave before it was weighted.
pub inline fn Tally.add(edit self, number: Wide, height: F64) {
  if @unit.grow_for(number) is some(shift) { @rescale(shift) }

  value = @unit.measure(number)
  deviation = value - @mean
  @count += 1
  @mean += deviation / F64(@count)
  @squared_deviations += deviation * (value - @mean)
  @absolute_sum += value.abs()
  @heights.add(height)
}

fn Tally.rescale(edit self, shift: Int) {
  for edit mean in @means { mean = mean.ldexp(shift) }
  for edit variance in @variances { variance = variance.ldexp(2 * shift) }
  @total_variance = @total_variance.ldexp(2 * shift)
  @total_magnitude = @total_magnitude.ldexp(shift)
  @hidden_error = @hidden_error.ldexp(shift)
  @mean = @mean.ldexp(shift)
  @absolute_sum = @absolute_sum.ldexp(shift)
  @squared_deviations = @squared_deviations.ldexp(2 * shift)
}

pub fn Tally.finish_cell(edit self) {
  require @count >= 2

  @hidden_error = max(@hidden_error, max(@error_at_border(), @error_at_step()))
  (@last_count, @last_heights) = (@count, @heights)

  @variances.push(@variance())
  @finish(1.0)
}

fn Tally.variance(self) -> F64 { @squared_deviations / F64(@count - 1) }

// Closes the open cell or bell, which counts for this many cells.
pub inline fn Tally.finish(edit self, volume: F64) {
  require @count >= 2

  @volume += volume
  @means.push(volume * @mean)
  @total_variance += volume * volume * @variance() / F64(@count)
  @total_magnitude += volume * @absolute_sum / F64(@count)
  (@count, @mean, @squared_deviations, @absolute_sum) = (0, 0.0, 0.0, 0.0)
  @heights = Heights {}
}

// If two cells' means are farther apart than their values range, a jump may lie between their
// points, where neither's variance shows it. Its place is only known to about one point's share of
// the two cells. This is 0 or less if there's no such gap before the open cell.
fn Tally.error_at_border(self) -> F64 {
  last_variance = @variances.last() else return 0.0
  last_mean = @means[@means.size - 1]
  last_deviations = last_variance * F64(@last_count - 1)
  widest_range = (2.0 * (last_deviations + @squared_deviations)).sqrt()
  ((@mean - last_mean).abs() - widest_range) / F64(@last_count + @count)
}

// A bin's edge makes the weighted values of a cell range widely, which hides a jump beside it. That
// cell also draws most of the points. A step in the function still shows in the heights, and its
// place is only known as well as the cell with fewer points knows it.
fn Tally.error_at_step(self) -> F64 {
  if @variances.is_empty() { return 0.0 }

  larger_mean = max(@mean.abs(), @means[@means.size - 1].abs())
  step_between(@last_heights, @heights) * larger_mean / (2.0 * F64(min(@last_count, @count)))
}

// The gap between two cells' heights, less how far each ranges, as a share of the largest size.
// This is 0 or less if there's no step.
fn step_between(a: Heights, b: Heights) -> F64 {
  (lower, upper) = if a.lowest < b.lowest { (a, b) } else { (b, a) }
  if upper.lowest <= lower.highest { return 0.0 }

  // Each is divided first, since their differences could overflow.
  size = max(upper.highest, -lower.lowest)
  2.0 * (upper.lowest / size - lower.highest / size) - (upper.highest / size - lower.lowest / size)
}

// A bell takes its place out of the cells' values. If it's so narrow that their points all miss it,
// that's about one point's worth of error, which no variance shows.
pub fn Tally.allow_for_one_point_in(edit self, points: Int) {
  @total_variance += (@total_magnitude / F64(points)).powi(2)
}

// The round's numbers are infinite if they're too large for an F64.
pub fn Tally.round(self) -> Round {
  // Only the largest gap counts, since a smooth function has a small one at most borders.
  error = (@total_variance + @hidden_error.powi(2)).sqrt()
  rounding = rounding_error * @total_magnitude
  Round {
    integral: @unit.to_float(math.exact_sum(@means) / @volume),
    standard_error: @unit.to_float(max(error, rounding) / @volume),
    magnitude: @unit.to_float(@total_magnitude / @volume),
  }
}
