// Made-up samples and evidence, for the tests of the modules that judge them.

import ./evidence { Evidence }
import ./grid { Grid }
import ./sample { Origin, Sample }
import ./wide { Wide }

pub fn plain_grid() -> Grid {
  Grid.uniform([(0.0, 1.0)]) catch _ { panic("bad box") }
}

pub fn sample_at(point: [F64], bins: [Int], origin: Origin = :cell) -> Sample {
  Sample { origin, point, bins, weight: Wide.of(1.0), stands_for: 1.0, height: 0.0 }
}

// This is for a module that doesn't look at where the point is.
pub fn sample_with(weight: Wide, height: F64) -> Sample {
  Sample { ..sample_at([], []), weight, height }
}

// The weighted values lie evenly along the box's diagonal. Only the tail and the faces see them.
pub fn evidence_of(grid: Grid, values: [F64]) -> Evidence {
  mapping = grid.mapping()
  var evidence = Evidence.new(grid), location = mapping.blank_location()
  for at, value in values {
    share = (F64(at) + 0.5) / F64(values.size)
    _ = mapping.place(List.filled(grid.dimensions(), share), edit location)
    evidence.add(sample_at(location.point, location.bins), Wide.of(value))
  }

  evidence
}

// Values whose largest give this tail index. Those are in the middle, far from any face.
pub fn values_with(index: F64, points: Size) -> List<F64> {
  largest = min(points.isqrt(), 100)
  List.filled_by(points, at => if 0 <= at - points / 2 < largest { index.exp() } else { 1.0 })
}
