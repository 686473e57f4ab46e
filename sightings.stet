// Keeps track of how well each named peak was seen, to judge how much of it may have been missed.
//
// If a bell fits its peak badly, its points stay on the slopes and their values are small. They
// never show in the tail, which has the other peaks' values, so the rounds would agree without it.
// Around a thin ridge they may not even be on its slopes, so scouts look at where it was named.

import math
import ./grid { Grid }
import ./heights { Heights }
import ./peak { Peak, Target }
import ./sample { Sample }
import ./tail { Tail, most_noisy_tail_index }
import ./wide { Unit, Wide }

// A peak was seen well if its values are worth this many equal ones, or this share of their number.
const enough_points = 100.0
const enough_share = 0.4

// Scouts stand out if they would have this many times the largest weighted value of their peak.
const standing_out = 2.0

// A spike rises by the same factor each time that the distance is halved, as it is from the far
// scouts to the near ones. It takes fewer halvings than this to reach them from the named width.
const halvings = 20.0

// What the function gave around a peak as it was named.
type Surroundings {
  heights: Heights = Heights {},

  // How many weren't 0, and the sum of the logarithms of their sizes.
  hits: Size = 0,
  log_sum: F64 = 0.0,
}

type Sighting {
  // The sums are of the weighted values in both of the peak's bells.
  unit: Unit = Unit.new(),
  sizes: F64 = 0.0,
  squares: F64 = 0.0,
  tail: Tail = Tail.new(),

  surroundings: Surroundings = Surroundings {},

  // The scouts' heights, and the logarithm of the largest weighted value that one would have had.
  scouted: Heights = Heights {},
  log_scouted_size: F64 = -F64.infinity(),
}

pub type Sightings { of_peaks: List<Sighting> }

pub fn Sightings.new(peaks: Size) -> Sightings {
  Sightings { of_peaks: List.filled(peaks, Sighting {}) }
}

pub inline fn Sightings.add(edit self, sample: Sample, value: Wide) {
  :bell(id) = sample.origin else return
  edit seen = @of_peaks[id.peak]
  seen.add(value)
  if id.role == :named { seen.surroundings.add(sample.height) }
}

pub fn Sightings.add_scout(edit self, peak: Size, scout: Sample) {
  edit seen = @of_peaks[peak]
  seen.scouted.add(scout.height)
  seen.log_scouted_size = max(seen.log_scouted_size, scout.weight.times(scout.height).log_size())
}

fn Sighting.add(edit self, value: Wide) {
  if @unit.grow_for(value) is some(shift) {
    (@sizes, @squares) = (@sizes.ldexp(shift), @squares.ldexp(2 * shift))
  }

  size = @unit.measure(value).abs()
  @sizes += size
  @squares += size * size
  @tail.add(value)
}

fn Surroundings.add(edit self, height: F64) {
  @heights.add(height)
  if height == 0.0 { return }

  @hits += 1
  @log_sum += height.abs().ln()
}

fn Sighting.is_clear(self) -> Bool {
  @sizes * @sizes >= @squares * min(enough_points, enough_share * F64(@tail.count))
}

// If the scouts found a top that the peak's other points didn't, this is what one of the run's
// points would have added to the integral by landing there. They have to stand out by more than a
// spike would, since its height says nothing of how much it holds.
fn Sighting.missed_top(self, all_points: Size) -> F64 {
  ratio = @scouted.highest / @scouted.lowest
  have_one_sign = ratio > 0.0
  if not have_one_sign { return 0.0 }

  log_of_spike = @tail.log_largest() + halvings * ratio.ln().abs()
  stands_out = @log_scouted_size > log_of_spike + standing_out.ln()
  if stands_out { (@log_scouted_size - F64(all_points).ln()).exp() } else { 0.0 }
}

// A bell that has shrunk onto the middle of a ridge has a heavy tail, from the points that stray
// along it. The ridge may be as long as it was named, and the rest of that counts twice, since a
// bell that isn't yet tilted finds less than its width says.
fn Sighting.missed_length(self, target: Target, grid: Grid, all_points: Size) -> F64 {
  var narrowing = 1.0
  for index, named_width in target.named.widths_within(grid.axes) {
    narrowing = max(narrowing, named_width / target.learned.width(index))
  }

  if narrowing == 1.0 or @sizes == 0.0 or @tail.index(@tail.count) <= most_noisy_tail_index {
    return 0.0
  }

  (@unit.log_size(@sizes / F64(all_points)) + (2.0 * (narrowing - 1.0)).ln()).exp()
}

// What may have been missed at the peaks, by a run of this many measuring points. A peak that
// wasn't seen well counts for the most that it could hold.
pub fn Sightings.missed(self, grid: Grid, all_points: Size) -> F64 {
  var total = 0.0
  for at, seen in @of_peaks {
    total += seen.missed_top(all_points) + seen.missed_length(grid.targets[at], grid, all_points)
    if not seen.is_clear() {
      total += seen.surroundings.most_held(grid.targets[at].named, grid)
    }
  }

  total
}

// The most that a normal peak could hold, if it gave these heights and was named this roughly. The
// worst is one of half the width that's a width away, whose typical height is e^-4 of its top for
// each axis. It holds that height times 68 named widths for each axis, and 200 allows for chance.
fn Surroundings.most_held(self, peak: Peak, grid: Grid) -> F64 {
  if @hits == 0 { return 0.0 }

  dimensions = F64(grid.dimensions())
  by_typical = @log_sum / F64(@hits) + dimensions * 200.0.ln()

  // The highest point is much nearer to the top, and a flat background adds nothing to the range.
  by_range = (@heights.highest - @heights.lowest).ln() + dimensions * (10.0 + dimensions).ln()
  log_volume = math.sum_of(peak.widths_within(grid.axes), width => width.ln())
  (min(by_typical, by_range) + log_volume).exp()
}
