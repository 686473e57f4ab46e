// One side of the box, cut into bins. Each bin is sampled equally often, so points are densest
// where the bins are narrowest.

import math

pub type Axis {
  // Bin i runs from edges[i] to edges[i + 1].
  pub readonly edges: List<F64>,

  // The first and last numbers that are strictly between the axis's ends.
  inner_low: F64,
  inner_high: F64,
}
  // The bins cover the whole axis, with no gap and no overlap.
  claim @edges.size >= 2 and every i in 1..@edges.size { @edges[i - 1] <= @edges[i] }
  claim @edges[0] < @inner_low <= @inner_high < @edges[@edges.size - 1]

  // So any axis, however it was recut, can be made again from its edges.
  claim can_span(@edges[0], @edges[@edges.size - 1])

// Whether the width is finite, with a number strictly inside it.
pub spec fn can_span(low: F64, high: F64) -> Bool {
  (high - low).is_finite() and low < low.nextafter(high) <= high.nextafter(low) < high
}

pub spec fn are_edges(edges: [F64]) -> Bool {
  edges.size >= 1
    and can_span(edges[0], edges[edges.size - 1])
    and every i in 1..edges.size { edges[i - 1] <= edges[i] }
}

// Where a point fell along an axis.
pub data Spot { coordinate: F64, bin: Int, bin_width: F64 }

// Returns none unless the edges are in order, and span a finite width with a number inside it.
pub fn Axis.from_edges(take edges: List<F64>) -> Axis? {
  claim (result is not none) == are_edges(old edges)
  claim if result is some(axis) { identical(axis.edges, old edges) }

  low = try edges.first()
  high = try edges.last()
  inner_low = low.nextafter(high)
  inner_high = high.nextafter(low)
  if not ((high - low).is_finite() and low < inner_low <= inner_high < high) { return none }
  for i in 1..edges.size {
    if not (edges[i - 1] <= edges[i]) { return none }
  }

  Axis { edges, inner_low, inner_high }
}

pub fn Axis.low(self) -> F64 { @edges[0] }
pub fn Axis.high(self) -> F64 { @edges[@edges.size - 1] }
pub fn Axis.width(self) -> F64 { @high() - @low() }
pub fn Axis.bins(self) -> Int { @edges.size - 1 }

// A bin from 0 to -0 would have a width of -0, and dividing by that gives minus infinity.
pub fn Axis.bin_width(self, bin: Int) -> F64 { (@edges[bin + 1] - @edges[bin]).abs() }

// The bin that a coordinate strictly between the ends is in. It's never one of no width.
pub fn Axis.bin_at(self, coordinate: F64) -> Int {
  @edges.partition_point(edge => edge <= coordinate) - 1
}

// Whether some bin's share of this many points is more than the floats that it holds. A bin of no
// width doesn't count, since it adds nothing to the integral.
pub fn Axis.runs_out_of_floats(self, points: Size) -> Bool {
  points_per_bin = F64(points) / F64(@bins())
  for bin in 0..@bins() {
    farthest = max(@edges[bin].abs(), @edges[bin + 1].abs())
    spacing = farthest - farthest.nextafter(0.0)
    if @bin_width(bin) > 0.0 and @bin_width(bin) / spacing < points_per_bin { return true }
  }

  false
}

// Finds the spot that has this share of the axis's samples below it, where 0 <= share <= 1.
pub inline fn Axis.locate(self, share: F64) -> Spot {
  claim @low() < result.coordinate < @high()

  position = share * F64(@bins())
  bin = position.to_int_clamped(0, @bins() - 1)  // A share of 1 belongs to the last bin.
  bin_width = @bin_width(bin)
  coordinate = @edges[bin] + (position - F64(bin)) * bin_width
  Spot { coordinate: @inside(coordinate), bin, bin_width }
}

// The nearest number that's between the ends, or on one. For NaN it's the low end.
pub fn Axis.nearest(self, coordinate: F64) -> F64 {
  if coordinate >= @low() { min(coordinate, @high()) } else { @low() }
}

// The nearest number that's strictly between the ends. Rounding can land on an end, where a
// function such as 1 / sqrt(1 - x) is infinite although its integral isn't.
pub inline fn Axis.inside(self, coordinate: F64) -> F64 {
  claim @low() < result < @high()

  if coordinate >= @inner_low { min(coordinate, @inner_high) } else { @inner_low }
}

// Spreads a positive weight evenly over each bin, and cuts the axis anew into bins that hold equal
// amounts of it.
pub fn Axis.recut(self, weights: [F64], bins: Int) -> Axis {
  require weights.size == @bins(), bins >= 1

  claim result.low() == @low() and result.high() == @high() and result.bins() == bins

  weight_per_bin = math.sum(weights) / F64(bins)
  var edges: List<F64> = [@low()], source = 0, weight_below = 0.0
  for index in 1..bins {
    target = weight_per_bin * F64(index)
    while source < weights.size - 1 and weight_below + weights[source] <= target {
      weight_below += weights[source]
      source += 1
    }

    // Rounding mustn't put the edges out of order.
    edge = @edges[source] + (target - weight_below) / weights[source] * @bin_width(source)
    previous = edges[index - 1]
    edges.push(if edge >= previous { min(edge, @high()) } else { previous })
  }

  edges.push(@high())
  Axis { ..self, edges }
}
