import ./helpers { sample_with }

// The points stand for equal parts of a box, and come in a mixed order. f is given the share of the
// box in which it's at least as high.
fn missed_of(count: Size, box: F64, f: fn(F64) -> F64) -> F64 {
  var summit = Summit.new()
  for at in 0..count {
    height = f(F64(at * 7_919 % count + 1) / F64(count))
    summit.add(sample_with(Wide.of(box), height))

    // This one is in a bin of no width.
    summit.add(sample_with(Wide.of(0.0), F64.max_value()))
  }

  summit.missed(count)
}

test "a steep power of the volume is followed up from the tenth point, at any scale" {
  (power, followed) = each((0.66, 0.66), (0.8, 0.8), (0.9, 0.9), (1.5, 0.9))
  (scale, box) = each((1.0, 1.0), (-1e290, 1e-290), (1e-300, 1e300))
  level = 0.005.pow(1.0 - power)
  missed = missed_of(2_000, box, share => scale * share.pow(-power))
  expect missed.is_near(5.0 * level * (1.0 / (1.0 - followed) - 1.0 / 0.35), 1e-8)
}

test "nothing is missed above a mild power, a constant or zeros" {
  (height, power) = each((1.0, 0.64), (1.0, 0.0), (0.0, 0.9))
  expect missed_of(2_000, 1.0, share => height * share.pow(-power)) == 0.0
}

test "the foot is the 500 highest points, or a tenth of them all" {
  (count, level_points, is_steep) =
    each((8_000, 500, false), (8_000, 499, true), (2_000, 200, false), (2_000, 199, true))
  edge = (F64(level_points) + 0.5) / F64(count)
  expect (missed_of(count, 1.0, share => if share < edge { 1e9 } else { 1.0 }) > 0.0) == is_steep
}
