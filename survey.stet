// Learns a better grid from a round's samples.
//
// Each axis is recut so that its bins hold equal parts of the integral of |f|. Done naively, that
// fails on a sharp peak in many dimensions: one lucky point outweighs all the others, and the grid
// collapses around it, far from the top. So the values are first flattened, by taking square roots
// until enough points matter, and the bins are blurred as much as that number of points calls for.
// As the grid closes in on the peak, the values even out and both measures fall away.

import math
import ./axis { Axis }
import ./grid { Grid }
import ./wide { Unit, Wide }

// Level k has the values' sizes after k square roots. Seven bring a ratio of 1e300 down to 220.
const levels = 8

// Every learned axis gives this share of its points to sampling evenly, so that no stretch of it
// is starved, whatever was seen there.
const even_share = 0.01

// And this share stays as the last grid had it, which keeps the grid from swinging between rounds.
const kept_share = 0.2

// Up to this share goes to splitting bins that are much wider than the ones beside them. On an axis
// of few bins that's less than one split, so `improve` can be told to allow more.
const grading_share = 0.02

// Values are flattened until this many points matter, and one more for each dimension. With fewer,
// one of two equal peaks is sometimes dropped by chance.
const least_effective_points = 10.0

// How many effective points, in each dimension, it takes to trust one detail of an axis's shape.
// Noise in the axes multiplies, which is why more dimensions need more points.
const points_per_detail = 5.0

// Blurring always leaves this many details, or the grid couldn't move toward a peak at all.
const least_details = 3.0

// `coverage` is the sum of the shares of the points in the bin.
type Bin { coverage: F64 = 0.0, sums: [F64; levels] = [0.0; levels] }

pub type Survey {
  unit: Unit = Unit.new(),
  axes: List<List<Bin>>,
  sums: [F64; levels] = [0.0; levels],
  squares: [F64; levels] = [0.0; levels],
}

pub fn Survey.new(grid: Grid) -> Survey {
  Survey { axes: grid.axes.map(axis => List.filled(axis.bins(), Bin {})) }
}

// Records a weighted value, given its bin on each axis. `share` is in proportion to the part of the
// unit cube that the point stands for.
pub fn Survey.add(edit self, bins: [Int], number: Wide, share: F64) {
  if @unit.grow_for(number) is some(shift) { @rescale(shift) }

  var amounts = [0.0; levels], size = @unit.measure(number).abs()
  for level in 0..levels {
    amounts[level] = size * share
    @sums[level] += amounts[level]
    @squares[level] += amounts[level] * amounts[level]
    size = size.sqrt()
  }

  for index, edit axis in @axes {
    edit bin = axis[bins[index]]
    bin.coverage += share
    for level in 0..levels { bin.sums[level] += amounts[level] }
  }
}

fn Survey.rescale(edit self, shift: Int) {
  for level in 0..levels {
    factor = F64(shift).ldexp(-level).exp2()
    @sums[level] *= factor
    @squares[level] *= factor * factor
    for edit axis in @axes {
      for edit bin in axis { bin.sums[level] *= factor }
    }
  }
}

// How many equal values would carry as much information as the ones at this level.
fn Survey.effective_points(self, level: Int) -> F64 { @sums[level].powi(2) / @squares[level] }

// The least flattening that makes enough points matter, or else half as many as can.
fn Survey.level_to_use(self) -> Int {
  enough = least_effective_points + F64(@axes.size)
  wanted = min(enough, @effective_points(levels - 1) / 2.0)
  for level in 0..levels - 1 {
    if @effective_points(level) >= wanted { return level }
  }

  levels - 1
}

// Returns the grid for the next round, given the one that was surveyed. Each axis may spend
// `spare_bins` of its bins on splitting wide ones, even if that's over its grading share.
pub fn Survey.improve(self, grid: Grid, spare_bins: Size) -> Grid {
  claim result.has_box_of(grid) and identical(result.targets, grid.targets)

  if @sums[0] == 0.0 { return grid }  // Zeros say nothing about where to look.

  level = @level_to_use()
  details = max(least_details, @effective_points(level) / (points_per_detail * F64(@axes.size)))
  weights = List.filled_by(grid.dimensions(), index => {
    bin_weights(grid.axes[index], importance(@axes[index], level, details), spare_bins)
  })

  grid.recut(weights)
}

// The mean value in and around each bin. A mean, unlike a sum, doesn't depend on how many points
// happened to fall there, so a flat function keeps a flat grid.
fn importance(bins: [Bin], level: Int, details: F64) -> List<F64> {
  // The next bins are always taken in, so that a wide one with just the foot of a peak is noticed.
  radius = max(1, (F64(bins.size) / details / 2.0).to_int() else panic("details is at least 3"))
  sums = blurred(bins.map(bin => bin.sums[level]), radius)
  coverage = blurred(bins.map(bin => bin.coverage), radius)
  overall_mean = math.sum(sums) / math.sum(coverage)
  List.filled_by(bins.size, at => {
    if coverage[at] > 0.0 { sums[at] / coverage[at] } else { overall_mean }
  })
}

// Two moving sums of the same length make a triangular blur. Most other shapes turn some ripples
// upside down, and the grid would then make those larger in each round.
fn blurred(values: [F64], radius: Int) -> List<F64> {
  padding = List.filled(radius, 0.0)
  moving_sums(moving_sums(padding + values + padding, radius + 1), radius + 1)
}

// The sum of each run of `length` values.
fn moving_sums(values: [F64], length: Int) -> List<F64> {
  var below: List<F64> = [0.0]
  for at, value in values { below.push(below[at] + value) }
  List.filled_by(below.size - length, at => below[at + length] - below[at])
}

// The share of the next round's points that each of an axis's bins should get.
fn bin_weights(axis: Axis, importances: [F64], spare_bins: Size) -> List<F64> {
  require 4 * spare_bins <= axis.bins()  // Most of the bins are left to follow the function.

  total = math.sum(importances)
  splits = List.filled_by(axis.bins(), bin => splits_needed(axis, bin))
  split_share = max(grading_share, F64(spare_bins) / F64(axis.bins()))
  per_split = min(1.0 / F64(axis.bins()), split_share / math.sum(splits))
  learned_share = 1.0 - even_share - kept_share - per_split * math.sum(splits)
  List.filled_by(axis.bins(), bin => {
    even = axis.bin_width(bin) / axis.width()
    kept = 1.0 / F64(axis.bins())
    learned = importances[bin] / total
    even_share * even + kept_share * kept + per_split * splits[bin] + learned_share * learned
  })
}

// How many extra bins a bin should get for being much wider than a neighbor. The foot of a peak
// often reaches just inside such a bin, where few points would find it, and the error would be
// understated. Splitting it in each round makes the widths grow by steps.
fn splits_needed(axis: Axis, bin: Int) -> F64 {
  width = axis.bin_width(bin)
  neighbor = min(axis.bin_width(max(bin - 1, 0)), axis.bin_width(min(bin + 1, axis.bins() - 1)))
  if width <= 2.0 * neighbor { 0.0 } else { min(width / neighbor - 2.0, 3.0) }
}
