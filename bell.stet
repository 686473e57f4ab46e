// A hump of density inside the box, from which points are drawn around a peak.
//
// Each coordinate in turn is drawn from a logistic distribution that's cut off at the box's faces.
// So no point is wasted outside, and the density is known exactly wherever the bell lies. A
// logistic is close to a normal but has longer tails, which keeps the weights on a normal peak
// bounded even if the bell is too narrow for it.

import math { pi }
import random { Rng }
import ./axis { Axis }
import ./wide { Wide }

pub data Bell {
  position: List<F64>,

  // The standard deviation along each axis, once the coordinates before it are known.
  spreads: List<F64>,

  // A coordinate's offset is how many spreads it is from its center. Each axis has a row here,
  // which says how many spreads its center moves with each earlier offset. It's empty if there's no
  // tilt.
  tilt: List<F64> = [],
}

// A density in proportion to 1 / cosh(steepness * x)^2 has a standard deviation of 1.
const steepness = pi / 12.0.sqrt()

// A spread of this many sides is flat to the last bit. With a larger one, offsets could underflow.
const flat_spread = 1e9

// A point is rounded to a float inside the box, and weighted by the density there. A spread of this
// many floats makes that all but the same as the density where it was drawn.
const least_spread_in_floats = 16.0
const least_relative_spread = least_spread_in_floats * F64.epsilon()
const least_spread = least_spread_in_floats * 5e-324

// How many numbers the tilt of this many axes takes.
pub fn tilt_size(dimensions: Size) -> Int { dimensions * (dimensions - 1) / 2 }

pub fn Bell.tilt_row(self, index: Size) -> [F64] {
  if @tilt.is_empty() { @tilt[..] } else { @tilt[tilt_size(index)..tilt_size(index + 1)] }
}

// The standard deviation along an axis, if the box cut nothing off.
pub fn Bell.width(self, index: Size) -> F64 {
  row = @tilt_row(index)
  @spreads[index] * (1.0 + math.dot(row, row)).sqrt()
}

// How one coordinate is distributed.
pub data Profile { center: F64, spread: F64 }

inline fn Profile.new(axis: Axis, place: F64, spread: F64) -> Profile {
  center = axis.nearest(place)
  floor = least_relative_spread * center.abs() + least_spread
  Profile {
    center,
    spread: if spread < floor { floor } else { min(spread, flat_spread * axis.width()) },
  }
}

pub fn Profile.offset(self, coordinate: F64) -> F64 { (coordinate - @center) / @spread }

// The uncut distribution's share below this coordinate, on a scale from -1 to 1.
fn Profile.rank(self, coordinate: F64) -> F64 {
  x = steepness * @offset(coordinate)
  if x.abs() > 20.0 { return x.sign() }

  // `tanh` and `atanh` are slow, and their care is only needed near 0.
  if x.abs() < 0.01 { x.tanh() } else { 1.0 - 2.0 / (1.0 + (2.0 * x).exp()) }
}

// Undoes `rank`.
fn Profile.coordinate(self, rank: F64) -> F64 {
  x = if rank.abs() < 0.01 { rank.atanh() } else { ((1.0 + rank) / (1.0 - rank)).ln() / 2.0 }
  @center + x / steepness * @spread
}

fn Profile.log_density(self, axis: Axis, coordinate: F64) -> F64 {
  fall = 2.0 * steepness * @offset(coordinate).abs()
  kept = @rank(axis.high()) - @rank(axis.low())
  -fall
    - Wide.of(kept * (1.0 + (-fall).exp()).powi(2) / (4.0 * steepness)).times(@spread).log_size()
}

// The profile on the axis that comes after these offsets.
pub fn Bell.profile(self, axis: Axis, offsets: [F64]) -> Profile {
  index = offsets.size
  lean = if @tilt.is_empty() { 0.0 } else { math.dot(@tilt_row(index), offsets) }
  Profile.new(axis, @position[index] + lean * @spreads[index], @spreads[index])
}

// Moves the point to a random place. `offsets` is room to work in, with an item for each axis.
pub fn Bell.draw(self, axes: [Axis], edit rng: Rng, edit offsets: [F64], edit point: [F64]) {
  require point.size == axes.size

  claim every i, axis in axes { axis.low() < point[i] < axis.high() }

  for index, axis in axes {
    profile = @profile(axis, offsets[..index])
    (lowest, highest) = (profile.rank(axis.low()), profile.rank(axis.high()))
    rank = lowest + rng.float() * (highest - lowest)
    point[index] = axis.inside(profile.coordinate(rank))
    offsets[index] = profile.offset(point[index])
  }
}

// The logarithm of the density with which `draw` gives this point.
pub fn Bell.log_density(self, axes: [Axis], point: [F64], edit offsets: [F64]) -> F64 {
  var total = 0.0
  for index, axis in axes {
    profile = @profile(axis, offsets[..index])
    offsets[index] = profile.offset(point[index])
    total += profile.log_density(axis, point[index])
  }

  total
}

// The logarithm of the density at any point is at most this, less the point's `fall`.
pub fn Bell.log_ceiling(self, axes: [Axis]) -> F64 {
  math.sum_of_pairs(axes, @spreads, (axis, spread) => {
    // A profile is tallest when a face cuts it in half.
    Profile.new(axis, axis.low(), spread).log_density(axis, axis.low()) + 4.0.ln()
  })
}

// How far the point is down the bell's tails. It leaves the point's offsets in `offsets`.
pub fn Bell.fall(self, axes: [Axis], point: [F64], edit offsets: [F64]) -> F64 {
  for index, axis in axes {
    offsets[index] = @profile(axis, offsets[..index]).offset(point[index])
  }

  2.0 * steepness * math.sum_of(offsets, offset => offset.abs())
}

// The logarithm of the density of one coordinate by itself. It's only rough if the bell is tilted.
pub fn Bell.log_density_along(self, index: Size, axis: Axis, coordinate: F64) -> F64 {
  Profile.new(axis, @position[index], @width(index)).log_density(axis, coordinate)
}

// Whether this many points are more than the floats in one of the bell's spreads.
pub fn Bell.runs_out_of_floats(self, points: Int) -> Bool {
  for index, coordinate in @position {
    spacing = (coordinate - coordinate.nextafter(if coordinate > 0.0 { 0.0 } else { 1.0 })).abs()
    if @spreads[index] / spacing < F64(points) { return true }
  }

  false
}
