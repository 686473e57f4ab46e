// Gathers the measuring points' clues to parts of the integral that every round missed alike.

import ./background { Background }
import ./faces { Faces }
import ./grid { Grid, Sample }
import ./sightings { Sightings }
import ./wide { Wide }

pub type Clues { sightings: Sightings, background: Background }

pub fn Clues.new(peaks: Size = 0, box_volume: Wide = Wide.of(1.0)) -> Clues {
  Clues { sightings: Sightings.new(peaks), background: Background.new(box_volume) }
}

// Records a sample and its weighted value.
pub inline fn Clues.add(edit self, sample: Sample, value: Wide) {
  @sightings.add(sample, value)
  if not sample.is_scout { @background.add(sample) }
}

// Estimates how much of the integral of |f| was missed in all. The faces have the same points.
pub fn Clues.missed(self, faces: Faces, grid: Grid) -> F64 {
  faces.missed() + @sightings.missed(grid, faces.points) + @background.missed(faces.points)
}
