// Gathers the measuring points' clues to parts of the integral that every round missed alike.

import ./background { Background }
import ./faces { Faces }
import ./grid { Grid, Sample }
import ./sightings { Sightings }
import ./summit { Summit }
import ./wide { Wide }

pub type Clues { sightings: Sightings, background: Background, summit: Summit = Summit.new() }

pub fn Clues.new(peaks: Size = 0, box_volume: Wide = Wide.of(1.0)) -> Clues {
  Clues { sightings: Sightings.new(peaks), background: Background.new(box_volume) }
}

// Records a sample and its weighted value.
pub inline fn Clues.add(edit self, sample: Sample, value: Wide) {
  @sightings.add(sample, value)
  if sample.is_scout { return }

  @background.add(sample)
  @summit.add(sample)
}

// Estimates how much of the integral of |f| was missed in all. The faces have the same points.
pub fn Clues.missed(self, faces: Faces, grid: Grid) -> F64 {
  // A steep edge shows both at its face and at the summit.
  at_steep_places = max(faces.missed(), @summit.missed(faces.points))
  at_steep_places + @sightings.missed(grid, faces.points) + @background.missed(faces.points)
}
