import ./bell { Bell }
import ./helpers { sample_at, sample_with }
import ./per_bell { BellId }
import ./sample { Origin }

const as_learned = Origin.bell(BellId { role: :learned, peak: 0 })

// A peak's thousand points each have a weighted value of `scale`. Its scouts have a weight of 2.
fn missed_with(scouted: [F64], scale: F64) -> F64 {
  grid = Grid.uniform([(0.0, 1.0)]).with_peaks([Peak { position: [0.5], widths: [0.1] }])
  var sightings = Sightings.new(1)
  for _ in 0..1_000 { sightings.add(sample_at([], [], as_learned), Wide.of(scale)) }
  for height in scouted {
    sightings.add_scout(0, sample_with(Wide.of(2.0), scale * height))
  }

  sightings.missed(grid, 5_000) / scale.abs()
}

test "a top that only the scouts found counts as one point there would, unless it rises as a spike" {
  (scouted, weighted) = each(
    ([100.0, 99.5], 200.0),
    ([1.01, 1.01], 2.02),
    ([100.0, 80.0], 200.0),
    ([100.0, 79.0], 0.0),
    ([1e6, 5e5], 0.0),
    ([100.0, -100.0], 0.0),
    ([100.0, 0.0], 0.0),
    ([0.99, 0.99], 0.0),
    ([0.0, 0.0], 0.0),
  )
  expect missed_with(scouted, each(1.0, -1e-300, 1e300)).is_near(weighted / 5_000.0, 1e-12)
}

test "a heavy tail at a peak that learning narrowed counts for twice the rest of its named width" {
  (named_width, learned_width, index, missed_share) = each(
    (0.1, 0.02, 0.46, 8.0),
    (50.0, 0.25, 0.46, 6.0),
    (0.1, 0.02, 0.44, 0.0),
    (0.1, 0.2, 0.46, 0.0),
  )
  peak = Peak { position: [0.5; 2], widths: [0.01, named_width] }
  learned = Bell { position: [0.5; 2], spreads: [0.01, learned_width] }
  grid = Grid.uniform([(0.0, 1.0); 2]).with_peaks([peak]).with_learned([learned], [0.5])
  scale = each(1.0, -1e-300, 1e300)
  var sightings = Sightings.new(1), found = 0.0
  for at in 0..1_000 {
    size = if at < 31 { index.exp() } else { 1.0 }
    sightings.add(sample_at([], [], as_learned), Wide.of(scale * size))
    found += size / 5_000.0
  }

  expect (sightings.missed(grid, 5_000) / scale.abs()).is_near(missed_share * found, 1e-9)
}
