// Adds up a round's weighted values, one cell after another. All cells have the same volume in the
// unit cube, so the integral is the mean of their means.

import math
import ./wide { Unit, Wide }

// What one round found.
pub data Round {
  integral: F64,
  standard_error: F64,

  // The integral of |f|, which tells a small integral from a large one that cancels out.
  magnitude: F64,
}

pub type Tally {
  unit: Unit = Unit.new(),

  // These have an item for each finished cell. The variance is that of one of its points.
  means: List<F64> = [],
  pub readonly variances: List<F64> = [],

  // The sum of the variances of the cells' means.
  total_variance: F64 = 0.0,

  // The sum of the cells' mean absolute values.
  total_magnitude: F64 = 0.0,

  // The open cell's running moments, by Welford's method.
  count: Int = 0,
  mean: F64 = 0.0,
  squared_deviations: F64 = 0.0,
  absolute_sum: F64 = 0.0,
}

// No error is reported as less than this share of what was added up. Where a function is flat, its
// samples agree exactly, but the sums still round.
const rounding_error = 64.0 * F64.epsilon()

pub fn Tally.new() -> Tally { Tally {} }

pub fn Tally.add(edit self, number: Wide) {
  if @unit.grow_for(number) is some(shift) { @rescale(shift) }

  value = @unit.measure(number)
  deviation = value - @mean
  @count += 1
  @mean += deviation / F64(@count)
  @squared_deviations += deviation * (value - @mean)
  @absolute_sum += value.abs()
}

fn Tally.rescale(edit self, shift: Int) {
  for edit mean in @means { mean = mean.ldexp(shift) }
  for edit variance in @variances { variance = variance.ldexp(2 * shift) }
  @total_variance = @total_variance.ldexp(2 * shift)
  @total_magnitude = @total_magnitude.ldexp(shift)
  @mean = @mean.ldexp(shift)
  @absolute_sum = @absolute_sum.ldexp(shift)
  @squared_deviations = @squared_deviations.ldexp(2 * shift)
}

pub fn Tally.finish_cell(edit self) {
  require @count >= 2

  variance = @squared_deviations / F64(@count - 1)
  @means.push(@mean)
  @variances.push(variance)
  @total_variance += variance / F64(@count)
  @total_magnitude += @absolute_sum / F64(@count)
  (@count, @mean, @squared_deviations, @absolute_sum) = (0, 0.0, 0.0, 0.0)
}

// The round's numbers are infinite if they're too large for an F64.
pub fn Tally.round(self) -> Round {
  cells = F64(@means.size)
  rounding = rounding_error * @total_magnitude
  Round {
    integral: @unit.to_float(math.exact_sum(@means) / cells),
    standard_error: @unit.to_float(max(@total_variance.sqrt(), rounding) / cells),
    magnitude: @unit.to_float(@total_magnitude / cells),
  }
}
