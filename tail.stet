// Keeps a run's largest weighted values, to judge how much lies beyond them.
//
// The grid can't follow a ridge that runs across the axes, or the last sliver of a steep edge.
// Points seldom fall there, so every round may miss the same part of the integral and still agree.
// What gives that away is that the largest values are far apart, with no sign of leveling off.

import math
import ./extremes { Extremes }
import ./wide { Unit, Wide }

// With fewer, the index is too noisy. With more, it takes in values from beyond a steep edge.
const most_values = 100

// A tail index of 1/2, as 1 / sqrt(x) has, still gives an honest error. This allows for chance in
// measuring it.
pub const most_tail_index = 0.63

// In a noisy run, the grid fits badly and may have shrunk to the middle of a ridge, where the tail
// looks lighter than it is. So may a peak's bell, so its own tail has this lower limit too.
// bench/honesty.stet and bench/calibration.stet check both limits, and what counts as noisy.
pub const most_noisy_tail_index = 0.45

pub type Tail {
  // How many values were added, zeros included.
  pub readonly count: Size = 0,

  unit: Unit = Unit.new(),

  // The largest sizes, with one more than `most_values` for the others to be measured against.
  largest: Extremes<F64> = Extremes.new(most_values + 1, above: 0.0),

  has_zero: Bool = false,

  // The smallest size other than 0.
  smallest: F64 = F64.infinity(),
}

pub fn Tail.new() -> Tail { Tail {} }

pub fn Tail.add(edit self, number: Wide) {
  claim @count == old @count + 1

  if @unit.grow_for(number) is some(shift) { @rescale(shift) }

  @count += 1
  size = @unit.measure(number).abs()
  if size == 0.0 { @has_zero = true } else if size < @smallest { @smallest = size }
  if @largest.wants(size) { @largest.add(size) }
}

fn Tail.rescale(edit self, shift: Int) {
  @smallest = @smallest.ldexp(shift)
  extremes.rescale(edit @largest, shift)
}

// Hill's estimate of the tail index: the mean logarithm of the largest sizes over the next one.
// With an index of k, a value that's n times as rare is n^k times as large. So the variance is
// infinite from 1/2 up, and the mean from 1 up. It's infinite if there aren't two values to
// compare. The values were found with this many points.
pub fn Tail.index(self, points: Size) -> F64 {
  // Only a few of a short run's values are in its tail.
  sizes = @largest.unordered().filter(size => size > 0.0).sorted()
  top = sizes.last_items(points.isqrt() + 1)
  if top.size < 2 { return F64.infinity() }

  math.sum_of(top[1..], size => (size / top[0]).ln()) / F64(top.size - 1)
}

// The logarithm of the largest size.
pub fn Tail.log_largest(self) -> F64 { @unit.log_size(@largest.unordered().max() else 0.0) }

// Whether some values were 0, and the others didn't fade away to that, as a bell's do.
pub fn Tail.drops_to_zero(self) -> Bool {
  @has_zero and @largest.unordered().all(size => size * F64.epsilon() < @smallest)
}
