// Gathers what the measuring points show of parts of the integral that every round missed alike.
// The rounds can't show those by disagreeing, so the verdict looks here too.

import ./background { Background }
import ./faces { Faces }
import ./grid { Grid }
import ./sample { Sample }
import ./sightings { Sightings }
import ./summit { Summit }
import ./tail { Tail }
import ./wide { Wide }

pub type Evidence {
  // The grid that placed the points.
  pub readonly grid: read Grid,

  // How many measuring points there have been, and how many of them were scouts.
  pub readonly points: Size = 0,
  scouts: Size = 0,

  // The tail says whether the standard error can be trusted at all.
  tail: Tail = Tail.new(),

  // Each of these estimates how much of the integral was missed in one way.
  faces: Faces,
  summit: Summit = Summit.new(),
  background: Background,
  sightings: Sightings,
}
  claim @tail.count == @points - @scouts and @faces.count() == @tail.count

pub fn Evidence.new(grid: Grid) -> Evidence {
  claim identical(result.grid, grid) and result.points == 0

  Evidence {
    grid,
    faces: Faces.new(grid, grid.bells()),
    background: Background.new(grid.volume()),
    sightings: Sightings.new(grid.targets.size),
  }
}

// Records a sample and its weighted value.
pub inline fn Evidence.add(edit self, sample: Sample, value: Wide) {
  // The tail and the faces are given this value once, unless it's a scout's.
  claim @points == old @points + 1
  claim @scouts == old @scouts + Int(sample.origin is :scout(_))
  claim before Tail.add(_, given) { identical(given, value) }
  claim before Faces.add(_, _, _, given) { identical(given, value) }

  @points += 1

  // A scout was aimed at one spot, so it says nothing of the function as a whole.
  if sample.origin is :scout(peak) {
    @scouts += 1
    return @sightings.add_scout(peak, sample)
  }

  @tail.add(value)
  @faces.add(@grid, sample, value)
  @summit.add(sample)
  @background.add(sample)
  @sightings.add(sample, value)
}

pub fn Evidence.tail_index(self) -> F64 { @tail.index(@points) }

pub fn Evidence.drops_to_zero(self) -> Bool { @tail.drops_to_zero() }

// Estimates how much of the integral of |f| was missed in all.
pub fn Evidence.missed(self) -> F64 {
  // A steep edge shows both at its face and at the summit.
  at_steep_places = max(@faces.missed(@points), @summit.missed(@points))
  at_steep_places + @sightings.missed(@grid, @points) + @background.missed(@points)
}
