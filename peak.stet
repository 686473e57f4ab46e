// The peaks that a user names, and what has been learned of them.

import ./axis { Axis }
import ./bell { Bell, tilt_size }

// Roughly where a peak is. It has a coordinate and a width for each axis, in the box's own units. A
// width is like a standard deviation.
pub data Peak { position: List<F64>, widths: List<F64> }

// The peak at this index, counting from 0, is the first that doesn't fit the box.
pub data BadPeak { index: Int }

pub BadPeak is Shown {
  fn text(self) -> Text {
    "peak {@index} needs a position in the box, and a finite width above 0, on each axis"
  }
}

internal fn Peak.fits(self, axes: [Axis]) -> Bool {
  if @position.size != axes.size or @widths.size != axes.size { return false }
  for index, axis in axes {
    if not (axis.low() <= @position[index] <= axis.high()) { return false }
  }

  @widths.all(width => width.is_finite() and width > 0.0)
}

// The named widths, each of which counts for its side at most.
internal fn Peak.widths_within(self, axes: [Axis]) -> List<F64> {
  List.filled_by(axes.size, index => min(@widths[index], axes[index].width()))
}

internal fn Peak.bell(self) -> Bell { Bell { position: @position, spreads: @widths } }

// A peak that a grid aims points at. Some always go around it as it was named, and others around it
// as it was learned.
pub data Target {
  named: Peak,
  learned: Bell,

  // The learned bell's share of a round's spare points. The box has what the targets leave.
  share: F64,
}

pub fn Target.learned_peak(self) -> Peak {
  widths = List.filled_by(@learned.spreads.size, index => @learned.width(index))
  Peak { position: @learned.position, widths }
}

pub const rows_per_target = 7

// A target is saved as rows of numbers, after its grid's edges. The first is empty, as no axis is.
// So a version that knows nothing of peaks refuses the grid, and doesn't drop them.
pub fn Target.rows(self) -> List<List<F64>> {
  [[], @named.position, @named.widths, @learned.position, @learned.spreads, @learned.tilt, [@share]]
}

// Returns none if the rows make no sense in this box.
pub fn Target.from_rows(rows: [List<F64>], axes: [Axis]) -> Target? {
  [[], named_position, widths, position, spreads, tilt, [share]] = rows else return none
  target = Target {
    named: Peak { position: named_position, widths },
    learned: Bell { position, spreads, tilt },
    share,
  }

  makes_sense = target.named.fits(axes)
    and (tilt.is_empty() or tilt.size == tilt_size(spreads.size))
    and target.learned_peak().fits(axes)
    and 0.0 <= share <= 1.0

  if makes_sense { target } else { none }
}
