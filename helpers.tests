// Made-up evidence, for the tests of the modules that judge it.

import ./evidence { Evidence }
import ./grid { Grid }
import ./wide { Wide }

pub fn plain_grid() -> Grid {
  Grid.uniform([(0.0, 1.0)]) catch _ { panic("bad box") }
}

// The weighted values lie evenly along the box's diagonal. Only the tail and the faces see them.
pub fn evidence_of(grid: Grid, values: [F64]) -> Evidence {
  mapping = grid.mapping()
  var evidence = Evidence.new(grid), sample = mapping.blank_sample()
  for at, value in values {
    share = (F64(at) + 0.5) / F64(values.size)
    _ = mapping.place(List.filled(grid.dimensions(), share), edit sample)
    evidence.add(sample, Wide.of(value))
  }

  evidence
}

// Values whose largest give this tail index. Those are in the middle, far from any face.
pub fn values_with(index: F64, points: Size) -> List<F64> {
  largest = min(points.isqrt(), 100)
  List.filled_by(points, at => if 0 <= at - points / 2 < largest { index.exp() } else { 1.0 })
}
