// The box, with each of its axes cut into bins, and the peaks that were named in it.

import math
import random { Rng }
import ./axis { Axis, are_edges, can_span }
import ./bell { Bell }
import ./peak { BadPeak, Peak, Target, rows_per_target }
import ./per_bell { PerBell }
import ./wide { Wide }

pub type Grid { internal readonly axes: List<Axis>, internal readonly targets: List<Target> = [] }
  claim @axes.size >= 1

pub type BadBox = no_axes | bad_axis(Int)

pub BadBox is Shown {
  fn text(self) -> Text {
    match self {
      :no_axes => "the box has no axes"
      :bad_axis(index) => "axis {index} has to run from low to high, over a finite width"
    }
  }
}

// Returns the grid that samples a box evenly. The box has a (low, high) pair for each axis.
pub fn Grid.uniform(box: [(F64, F64)]) -> Grid fails BadBox {
  claim succeeds == (box.size >= 1 and every side in box { can_span(side.0, side.1) })
  claim if succeeds { result.spans(box) and result.targets.is_empty() }

  Grid.from_edges(box.map(((low, high)) => [low, high]))
}

// Makes a grid from each axis's edges, which run in order from the box's low side to its high one.
// It has no peaks, even if the edges came from a grid that had some.
pub fn Grid.from_edges(edges: [List<F64>]) -> Grid fails BadBox {
  claim succeeds == (edges.size >= 1 and every list in edges { are_edges(list) })
  claim if succeeds {
    result.axes.size == edges.size
      and result.targets.is_empty()
      and every i, axis in result.axes { identical(axis.edges, edges[i]) }
  }

  if edges.is_empty() { fail :no_axes }

  var axes = List<Axis>()
  for index, axis_edges in edges {
    axes.push(Axis.from_edges(axis_edges) else fail :bad_axis(index))
  }

  Grid { axes }
}

// The edges of each axis's bins. Each bin of an axis is sampled about equally often.
pub fn Grid.edges(self) -> List<List<F64>> { @axes.map(axis => axis.edges) }

pub fn Grid.box(self) -> List<(F64, F64)> {
  claim @spans(result)

  @axes.map(axis => (axis.low(), axis.high()))
}

// The peaks just as they were named.
pub fn Grid.named_peaks(self) -> List<Peak> { @targets.map(target => target.named) }

// The same peaks in the same order, with the positions and widths that were learned.
pub fn Grid.learned_peaks(self) -> List<Peak> { @targets.map(target => target.learned_peak()) }

// Until something is learned, the peaks have this share of the spare points between them.
internal const first_share = 0.5

internal fn Grid.with_peaks(self, peaks: [Peak]) -> Grid fails BadPeak {
  claim if succeeds { identical(result.axes, @axes) and result.names(peaks) }

  if peaks.find_where(peak => not peak.fits(@axes)) is some(index) { fail BadPeak { index } }

  share = first_share / F64(peaks.size)
  Grid { ..self, targets: peaks.map(named => Target { named, learned: named.bell(), share }) }
}

// Returns the grid with a new learned bell and share for each peak.
internal fn Grid.with_learned(self, bells: [Bell], shares: [F64]) -> Grid {
  claim identical(result.axes, @axes) and result.has_peaks_of(self)

  targets = List.filled_by(@targets.size, at => {
    Target { ..@targets[at], learned: bells[at], share: shares[at] }
  })

  Grid { ..self, targets }
}

internal fn Grid.bells(self) -> PerBell<Bell> {
  claim result.named.size == @targets.size and result.learned.size == @targets.size
  claim every i, target in @targets {
    identical(result.named[i].position, target.named.position)
      and identical(result.named[i].spreads, target.named.widths)
      and result.named[i].tilt.is_empty()
  }

  PerBell {
    named: @targets.map(target => target.named.bell()),
    learned: @targets.map(target => target.learned),
  }
}

// JSON and other formats hold a grid as rows of numbers: each axis's edges, and then any peaks.
pub Grid is StandIn {
  fn stand_in(self) -> List<List<F64>> { @edges() + @targets.flat_map(target => target.rows()) }

  rejection = "must have axes whose edges rise over a finite width, and only peaks that fit them"

  fn from_stand_in(take rows: List<List<F64>>) -> Grid? {
    dimensions = rows.find_where(row => row.is_empty()) else rows.size
    bare = Grid.from_edges(rows[..dimensions]) catch _ { return none }
    var targets = List<Target>()
    for chunk in rows[dimensions..].chunks(rows_per_target) {
      targets.push(try Target.from_rows(chunk, bare.axes))
    }

    if math.sum_of(targets, target => target.share) > 1.0 { return none }
    Grid { ..bare, targets }
  }
}

pub fn Grid.dimensions(self) -> Size { @axes.size }

internal fn Grid.volume(self) -> Wide {
  var volume = Wide.of(1.0)
  for axis in @axes { volume = volume.times(axis.width()) }
  volume
}

// Returns a grid with the same box, whose axes are recut with a weight for each of their bins.
internal fn Grid.recut(self, weights: [List<F64>]) -> Grid {
  require weights.size == @axes.size

  claim result.has_box_of(self) and identical(result.targets, @targets)

  axes =
    List.filled_by(@axes.size, index => { @axes[index].recut(weights[index], @axes[index].bins()) })

  Grid { ..self, axes }
}

// Returns a grid that samples as this one does, with at least this many bins on each axis.
internal fn Grid.with_bins(self, bins: Int) -> Grid {
  claim result.has_box_of(self) and identical(result.targets, @targets)

  axes = @axes.map(axis => {
    if axis.bins() >= bins { axis } else { axis.recut(List.filled(axis.bins(), 1.0), bins) }
  })

  Grid { ..self, axes }
}

// A point in the box, and the bin that it's in on each axis.
internal data Location { point: List<F64>, bins: List<Int> }

// Turns points of the unit cube into points of the box.
internal type Mapping { internal readonly grid: read Grid, bin_combinations: Wide }

internal fn Grid.mapping(self) -> Mapping {
  var bin_combinations = Wide.of(1.0)
  for axis in @axes { bin_combinations = bin_combinations.times(F64(axis.bins())) }
  Mapping { grid: self, bin_combinations }
}

internal fn Mapping.blank_location(self) -> Location {
  Location { point: List.filled(@grid.dimensions(), 0.0), bins: List.filled(@grid.dimensions(), 0) }
}

// Moves the location to the image of a point in the unit cube. Returns its weight, which is one
// over the density of samples there.
internal inline fn Mapping.place(self, unit_point: [F64], edit location: Location) -> Wide {
  require location.point.size == @grid.dimensions()

  claim @grid.encloses(location.point)

  var weight = @bin_combinations
  for index, axis in @grid.axes {
    spot = axis.locate(unit_point[index])
    location.point[index] = spot.coordinate
    location.bins[index] = spot.bin
    weight = weight.times(spot.bin_width)
  }

  weight
}

// Moves the location to a point that's drawn from a bell. Returns the weight that `place` gives
// there.
internal fn Mapping.draw(
  self,
  bell: Bell,
  edit rng: Rng,
  edit offsets: [F64],
  edit location: Location,
) -> Wide {
  require location.point.size == @grid.dimensions()

  claim @grid.encloses(location.point)

  bell.draw(@grid.axes, edit rng, edit offsets, edit location.point)
  var weight = @bin_combinations
  for index, axis in @grid.axes {
    location.bins[index] = axis.bin_at(location.point[index])
    weight = weight.times(axis.bin_width(location.bins[index]))
  }

  weight
}

// Whether each axis runs from the box's low side to its high one.
pub spec fn Grid.spans(self, box: [(F64, F64)]) -> Bool {
  box.size == @axes.size
    and every i, axis in @axes { axis.low() == box[i].0 and axis.high() == box[i].1 }
}

pub spec fn Grid.has_box_of(self, other: Grid) -> Bool {
  other.axes.size == @axes.size and every i, axis in @axes {
    axis.low() == other.axes[i].low() and axis.high() == other.axes[i].high()
  }
}

// Whether these are the grid's peaks as they were named, bit for bit and in order.
pub spec fn Grid.names(self, peaks: [Peak]) -> Bool {
  peaks.size == @targets.size and every i, target in @targets { identical(target.named, peaks[i]) }
}

pub spec fn Grid.has_peaks_of(self, other: Grid) -> Bool {
  other.targets.size == @targets.size
    and every i, target in @targets { identical(target.named, other.targets[i].named) }
}

// Whether the point is strictly inside the grid's box.
pub spec fn Grid.encloses(self, point: [F64]) -> Bool {
  point.size == @axes.size and every i, axis in @axes { axis.low() < point[i] < axis.high() }
}
