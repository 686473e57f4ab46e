// Decides whether a run with a wanted error can stop before its last round.

import ./faces { Faces }
import ./grid { Grid }
import ./sightings { Sightings }
import ./summary { summarize }
import ./tail { Tail }
import ./tally { Round }

pub fn can_stop(
  wanted_error: F64,
  rounds: [Round],
  tail: Tail,
  faces: Faces,
  grid: Grid,
  sightings: Sightings,
) -> Bool {
  if rounds.size < 2 { return false }

  // An overflow is left for the end of the run to report, as it is with no wanted error.
  found = summarize(rounds, tail, faces, grid, sightings) catch _ { return false }
  found.meets(wanted_error)
}
