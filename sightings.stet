// Keeps track of how well each named peak was seen, to judge how much of it may have been missed.
//
// If a bell fits its peak badly, its points stay on the slopes and their values are small. They
// never show in the tail, which has the other peaks' values, so the rounds would agree without it.

import math
import ./grid { Grid, Sample }
import ./peak { Peak }
import ./wide { Unit, Wide }

// A peak was seen well if its values are worth this many equal ones, or this share of their number.
const enough_points = 100.0
const enough_share = 0.4

// What the function gave at the points around a peak as it was named.
type Heights {
  lowest: F64 = F64.infinity(),
  highest: F64 = -F64.infinity(),

  // How many weren't 0, and the sum of the logarithms of their sizes.
  hits: Size = 0,
  log_sum: F64 = 0.0,
}

type Sighting {
  // The sums are of the weighted values in both of the peak's bells.
  unit: Unit = Unit.new(),
  points: Size = 0,
  sizes: F64 = 0.0,
  squares: F64 = 0.0,

  heights: Heights = Heights {},
}

pub type Sightings { of_peaks: List<Sighting> }

pub fn Sightings.new(peaks: Size) -> Sightings {
  Sightings { of_peaks: List.filled(peaks, Sighting {}) }
}

pub inline fn Sightings.add(edit self, sample: Sample, value: Wide) {
  bell = sample.bell else return
  @of_peaks[bell % @of_peaks.size].add(value)
  if bell < @of_peaks.size { @of_peaks[bell].heights.add(sample.height) }
}

fn Sighting.add(edit self, value: Wide) {
  if @unit.grow_for(value) is some(shift) {
    (@sizes, @squares) = (@sizes.ldexp(shift), @squares.ldexp(2 * shift))
  }

  size = @unit.measure(value).abs()
  @points += 1
  @sizes += size
  @squares += size * size
}

fn Heights.add(edit self, height: F64) {
  (@lowest, @highest) = (min(@lowest, height), max(@highest, height))
  if height == 0.0 { return }

  @hits += 1
  @log_sum += height.abs().ln()
}

fn Sighting.is_clear(self) -> Bool {
  @sizes * @sizes >= @squares * min(enough_points, enough_share * F64(@points))
}

// The most that the peaks which weren't seen well could hold.
pub fn Sightings.missed(self, grid: Grid) -> F64 {
  var total = 0.0
  for at, seen in @of_peaks {
    if not seen.is_clear() {
      total += seen.heights.most_held(grid.targets[at].named, grid)
    }
  }

  total
}

// The most that a normal peak could hold, if it gave these heights and was named this roughly. The
// worst is one of half the width that's a width away, whose typical height is e^-4 of its top for
// each axis. It holds that height times 68 named widths for each axis, and 200 allows for chance.
fn Heights.most_held(self, peak: Peak, grid: Grid) -> F64 {
  if @hits == 0 { return 0.0 }

  dimensions = F64(grid.dimensions())
  by_typical = @log_sum / F64(@hits) + dimensions * 200.0.ln()

  // The highest point is much nearer to the top, and a flat background adds nothing to the range.
  by_range = (@highest - @lowest).ln() + dimensions * (10.0 + dimensions).ln()
  log_volume =
    math.sum_of_pairs(peak.widths, grid.axes, (width, axis) => min(width, axis.width()).ln())
  (min(by_typical, by_range) + log_volume).exp()
}
