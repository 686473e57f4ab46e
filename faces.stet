// Keeps the points that came nearest to each face of the box, to judge how much of the integral
// lies between them and the face.
//
// Once the grid has followed a steep edge, too few values stand out from the rest to make the tail
// heavy. But the points' distances from the face are known, so even those few show how steep it is.

import math
import ./bell { Bell }
import ./extremes { Extremes, Ranked }
import ./grid { Grid }
import ./per_bell { PerBell }
import ./sample { Sample }
import ./wide { Wide }

// With fewer, the power is too noisy. With more, it takes in points from beyond a steep edge.
const most_probes = 100

// With fewer points, a bell's probes would span its whole peak, whose slope looks like an edge.
const least_bell_points = 3 * most_probes

// Up to this power of the distance, the standard error allows for what wasn't sampled.
const mild_power = 0.5

// From a power of 1 the integral would be infinite, even beside a face where f is negligible.
const steepest_power = 0.99

// A fall in height counts if it's this many times the scatter over the root of the number of
// probes, which is three of its standard errors.
const least_fall = 14.0

// A point's height estimates the integral of |f| over the other axes, at its distance from a face.
type Probe { distance: F64, log_height: F64 }

Probe is Ranked {
  fn rank(self) -> F64 { -@distance }
}

type Face {
  coordinate: F64,
  nearest: Extremes<Probe> = Extremes.new(most_probes, above: -F64.infinity()),
}

// The points that the grid placed, or those of one bell. Each covers its own part of the integral,
// and is judged by itself, so a bell that crowds one spot on a face can't hide the rest of it.
type Source {
  points: Size = 0,

  // The low and the high face of each axis.
  pairs: List<[Face; 2]>,
}

pub type Faces { of_grid: Source, of_bells: PerBell<Source>, bells: PerBell<Bell> }

// How many points were added.
pub spec fn Faces.count(self) -> Int {
  @of_grid.points
    + @of_bells.named.sum(source => source.points)
    + @of_bells.learned.sum(source => source.points)
}

pub fn Faces.new(grid: Grid, take bells: PerBell<Bell>) -> Faces {
  claim result.count() == 0

  pairs = grid.axes.map(axis => [Face { coordinate: axis.low() }, Face { coordinate: axis.high() }])
  blank = Source { pairs }
  Faces { of_grid: blank, of_bells: PerBell.filled_by(bells.named.size, _ => blank), bells }
}

// Records a point of this grid or one of its bells, and its weighted value.
pub fn Faces.add(edit self, grid: Grid, sample: Sample, value: Wide) {
  claim @count() == (old self).count() + 1

  if sample.origin is :bell(id) {
    @of_bells.of(id).add(sample.point, value, index => {
      -@bells.of(id).log_density_along(index, grid.axes[index], sample.point[index])
    })
  } else {
    @of_grid.add(sample.point, value, index => {
      axis = grid.axes[index]
      axis.bin_width(sample.bins[index]).ln() + F64(axis.bins()).ln()
    })
  }
}

// `log_weight` gives the logarithm of the part of the point's weight that's due to one axis.
inline fn Source.add(edit self, point: [F64], value: Wide, log_weight: fn(Size) -> F64) {
  @points += 1
  for index, edit pair in @pairs {
    (below, above) = (point[index] - pair[0].coordinate, pair[1].coordinate - point[index])
    if pair[0].nearest.wants(-below) { pair[0].add(below, log_weight(index), value) }
    if pair[1].nearest.wants(-above) { pair[1].add(above, log_weight(index), value) }
  }
}

fn Face.add(edit self, distance: F64, log_weight: F64, value: Wide) {
  // A bin of no width gives every value a weight of 0, which says nothing of the height.
  if log_weight == -F64.infinity() { return }

  @nearest.add(Probe { distance, log_height: value.log_size() - log_weight })
}

// Estimates how much of the integral of |f| was missed beside the faces, by a run of this many
// measuring points.
pub fn Faces.missed(self, all_points: Size) -> F64 {
  @of_grid.missed(all_points, _ => true) + math.sum_of(@of_bells.ids(), id => {
    source = @of_bells.of(id)
    if source.points < least_bell_points { 0.0 } else { source.missed(all_points, reach_the_face) }
  })
}

// If a bell's points stop well short of a face, their heights only show the slope of its peak.
fn reach_the_face(probes: [Probe]) -> Bool {
  probes[0].distance < probes[probes.size - 1].distance / 10.0
}

// A source's values count by its share of all the points.
fn Source.missed(self, all_points: Size, can_judge: fn([Probe]) -> Bool) -> F64 {
  if @points == 0 { return 0.0 }

  var total = 0.0
  for pair in @pairs {
    for face in pair {
      probes = face.nearest.highest_first()
      if can_judge(probes) { total += missed_beyond(probes) }
    }
  }

  total * (F64(@points) / F64(all_points))
}

// Fits a power of the distance to the heights, and follows it from the nearest point to the face.
// Returns what that adds to a level height. The probes are in order, with the nearest first.
fn missed_beyond(probes: [Probe]) -> F64 {
  hits = probes.filter(probe => probe.log_height.is_finite())
  if hits.size < max(3, probes.size / 2) { return 0.0 }

  power = min(power_of(hits), steepest_power)
  if power <= mild_power { return 0.0 }

  log_scale = median(hits, probe => probe.log_scale(power))
  (log_scale + (1.0 - power) * hits[0].distance.ln()).exp() * power / (1.0 - power)
}

// The power of the distance by which the heights fall, or 0 if their fall could be chance. This is
// Tukey's resistant line. Least squares would be thrown by the few points that lie far down a peak
// on another axis.
fn power_of(hits: [Probe]) -> F64 {
  (near, far) = (hits.first_items(hits.size / 3), hits.last_items(hits.size / 3))
  span = median(far, probe => probe.distance.ln()) - median(near, probe => probe.distance.ln())

  // If the points crowd onto one float, nothing shows how steep f is beyond it.
  if span == 0.0 { return steepest_power }

  // The second pass fits what the first one left.
  var power = 0.0
  for _ in 0..2 {
    near_scale = median(near, probe => probe.log_scale(power))
    power += (near_scale - median(far, probe => probe.log_scale(power))) / span
  }

  log_scale = median(hits, probe => probe.log_scale(power))
  scatter = median(hits, probe => (probe.log_scale(power) - log_scale).abs())
  if power * span >= least_fall * scatter / F64(hits.size).sqrt() { power } else { 0.0 }
}

// The logarithm of c, if the height is c over this power of the distance.
fn Probe.log_scale(self, power: F64) -> F64 { @log_height + power * @distance.ln() }

fn median(probes: [Probe], measure: fn(Probe) -> F64) -> F64 {
  probes.map(measure).sorted()[probes.size / 2]
}
