// Decides where a round's scouts go.
//
// A ridge can be too thin for any of its peak's points to find. So in each measuring round, every
// peak gives up one point for a scout, which looks right beside the place where the peak was named.
// A scout adds nothing to the integral. sightings.stet judges what it saw.

import ./axis { Axis }
import ./bell { Bell }
import ./grid { Grid }
import ./peak { Peak }
import ./per_bell { BellId }
import ./sample { Origin }

// The thinnest ridge that scouts have to find is this share of a side across. But that's kept
// between these shares of its width, which are what correlations of 1 - 1e-8 and of 0.9999 leave.
const ridge_in_sides = 1e-6
const least_ridge_in_widths = 1e-4
const most_ridge_in_widths = 1e-2

// Measuring rounds take turns to send their scouts to two places, whose gaps from the named
// position are these shares of that ridge. Much nearer, and a formula such as 1 / (1 - cos x)
// rounds to infinity. Both are in one line with the position, so a spike of any shape rises from
// one to the other.
const near_gap = 0.05
const far_gap = 0.1

// A scout strays by this share of its gap, so that no one point is in every run.
const jitter = 0.01

// What each peak's scout is drawn from.
pub type Scouts { pub readonly bells: List<Bell> }

// A learning round has none.
pub fn Scouts.for_learning() -> Scouts { Scouts { bells: [] } }

// Those of the measuring round that comes after this many others.
pub fn Scouts.for_measuring(grid: Grid, rounds_done: Size) -> Scouts {
  gap = if rounds_done % 2 == 0 { near_gap } else { far_gap }
  Scouts { bells: grid.targets.map(target => bell_beside(target.named, grid.axes, gap)) }
}

// How many of this bell's points are given up for scouts.
pub fn Scouts.taken_from(self, bell: BellId) -> Int {
  Int(bell.role == :learned and not @bells.is_empty())
}

// The origin of a bell's point that comes after this many others. A scout goes first.
pub fn Scouts.origin_in(self, bell: BellId, done: Size) -> Origin {
  if done < @taken_from(bell) { :scout(bell.peak) } else { :bell(bell) }
}

fn bell_beside(peak: Peak, axes: [Axis], gap_in_ridges: F64) -> Bell {
  var position = List<F64>(), spreads = List<F64>()
  for index, width in peak.widths_within(axes) {
    axis = axes[index]
    place = peak.position[index]
    (thinnest, thickest) = (least_ridge_in_widths * width, most_ridge_in_widths * width)
    ridge = (ridge_in_sides * axis.width()).clamp(thinnest, thickest)

    // Like axes get unlike gaps, since a function may also be infinite all along x = y.
    gap = gap_in_ridges * ridge * (F64(index) / F64(axes.size)).exp2()
    has_more_room_above = axis.high() - place >= place - axis.low()
    position.push(if has_more_room_above { place + gap } else { place - gap })
    spreads.push(jitter * gap)
  }

  Bell { position, spreads }
}
