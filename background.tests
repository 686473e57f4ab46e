import ./helpers { sample_with }

// The box is the unit interval times `side`. A thousand points stand for this share of it, and the
// last of them, which have the largest volumes, have these heights. The rest have the peak's.
fn missed_of(covered: F64, peak: F64, far_heights: [F64], side: F64 = 1.0) -> F64 {
  var background = Background.new(Wide.of(side))
  for at, height in List.filled(1_000 - far_heights.size, peak) + far_heights {
    weight = Wide.of(side).times(covered * (1.0 + (F64(at) - 499.5) / 1e6))
    background.add(sample_with(weight, height))
  }

  background.missed(1_000)
}

test "a level height counts for the volume that the points fall short by, at any scale" {
  (scale, side) = each((1.0, 1.0), (-1e300, 1e-300), (1e-300, 1e300))
  level = each(0.1, -0.1)
  heights = [0.001, 0.0, 0.02, 0.29, 0.01, 5.0].map(rise => scale * (level + rise))
  expect missed_of(0.25, 100.0 * scale, heights, side).is_near(0.075, 1e-9)
}

test "a shortfall that could be chance doesn't count" {
  // The standard error is the covered share over the root of 1,000.
  (covered, missed) = each((0.91, 0.09), (0.92, 0.0), (1.5, 0.0))
  expect missed_of(covered, 100.0, [1.0; 30]).is_near(missed, 1e-9)
}

test "heights that keep falling, or fall to 0, are no background" {
  heights = each([1.0, 1.2, 1.3, 1.4, 4.1], [0.0; 5], [1.0, 1.0, 1.0, 1.0, 100.0])
  expect missed_of(0.25, 100.0, heights) == 0.0
}

test "only the thirty points with the largest volumes are looked at" {
  (later, missed) = each((29, 0.0), (30, 1.5))
  expect missed_of(0.25, 100.0, [0.001] + List.filled(later, 2.0)).is_near(missed, 1e-9)
}
