// The peaks that a user names, and what has been learned of them.

import ./axis { Axis }
import ./bell { Bell, tilt_size }

// Roughly where a peak is. It has a coordinate and a width for each axis, in the box's own units. A
// width is like a standard deviation.
pub data Peak { position: List<F64>, widths: List<F64> }

// The peak at this index, counting from 0, is the first that doesn't fit the box.
pub data BadPeak { index: Int }

pub BadPeak is Shown {
  fn text(self) -> Text {
    "peak {@index} needs a position in the box, and a finite width above 0, on each axis"
  }
}

internal fn Peak.fits(self, axes: [Axis]) -> Bool {
  if @position.size != axes.size or @widths.size != axes.size { return false }
  for index, axis in axes {
    if not (axis.low() <= @position[index] <= axis.high()) { return false }
  }

  @widths.all(width => width.is_finite() and width > 0.0)
}

internal fn Peak.bell(self) -> Bell { Bell { position: @position, spreads: @widths } }

// The thinnest ridge that scouts have to find is this share of a side across. But that's kept
// between these shares of its width, which are what correlations of 1 - 1e-8 and of 0.9999 leave.
const ridge_in_sides = 1e-6
const least_ridge_in_widths = 1e-4
const most_ridge_in_widths = 1e-2

// Measuring rounds take turns to send their scouts to two places, whose gaps from the named
// position are shares of that ridge. Much nearer, and a formula such as 1 / (1 - cos x) rounds to
// infinity. Both are in one line with the position, so a spike of any shape rises from one to the
// other.
pub table Scouting | gap: F64 {
  near             | 0.05
  far              | 0.1
}

// A scout strays by this share of its gap, so that no one point is in every run.
const scout_jitter = 0.01

internal fn Peak.scout_bell(self, axes: [Axis], scouting: Scouting) -> Bell {
  var position = List<F64>(), spreads = List<F64>()
  for index, axis in axes {
    (place, width) = (@position[index], min(@widths[index], axis.width()))
    (thinnest, thickest) = (least_ridge_in_widths * width, most_ridge_in_widths * width)
    ridge = (ridge_in_sides * axis.width()).clamp(thinnest, thickest)

    // Like axes get unlike gaps, since a function may also be infinite all along x = y.
    gap = scouting.gap * ridge * (F64(index) / F64(axes.size)).exp2()
    has_more_room_above = axis.high() - place >= place - axis.low()
    position.push(if has_more_room_above { place + gap } else { place - gap })
    spreads.push(scout_jitter * gap)
  }

  Bell { position, spreads }
}

// A peak that a grid aims points at. Some always go around it as it was named, and others around it
// as it was learned.
pub data Target {
  named: Peak,
  learned: Bell,

  // The learned bell's share of a round's spare points. The box has what the targets leave.
  share: F64,
}

pub fn Target.learned_peak(self) -> Peak {
  widths = List.filled_by(@learned.spreads.size, index => @learned.width(index))
  Peak { position: @learned.position, widths }
}

pub const rows_per_target = 7

// A target is saved as rows of numbers, after its grid's edges. The first is empty, as no axis is.
// So a version that knows nothing of peaks refuses the grid, and doesn't drop them.
pub fn Target.rows(self) -> List<List<F64>> {
  [[], @named.position, @named.widths, @learned.position, @learned.spreads, @learned.tilt, [@share]]
}

// Returns none if the rows make no sense in this box.
pub fn Target.from_rows(rows: [List<F64>], axes: [Axis]) -> Target? {
  [[], named_position, widths, position, spreads, tilt, [share]] = rows else return none
  target = Target {
    named: Peak { position: named_position, widths },
    learned: Bell { position, spreads, tilt },
    share,
  }

  makes_sense = target.named.fits(axes)
    and (tilt.is_empty() or tilt.size == tilt_size(spreads.size))
    and target.learned_peak().fits(axes)
    and 0.0 <= share <= 1.0

  if makes_sense { target } else { none }
}
