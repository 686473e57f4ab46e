import random

fn sides(count: Size) -> List<Axis> {
  List.filled(count, Axis.from_edges([-50.0, 50.0]) else panic("bad side"))
}

// Fits the bell to a function, which is given by its logarithm.
fn refitted(bell: Bell, points: Size, log_height: fn([F64]) -> F64) -> Bell {
  axes = sides(bell.position.size)
  var rng = random.new(1), offsets = copy bell.position, point = copy bell.position
  hits = List.filled_by(points, _ => {
    bell.draw(axes, edit rng, edit offsets, edit point)
    Hit { point, log_size: log_height(point) - bell.log_density(axes, point, edit offsets) }
  })

  fitted(bell, axes, hits)
}

test "a bell takes on a normal peak's position, spreads and tilt, whatever its own tilt was" {
  start = Bell { position: [0.0, 0.0], spreads: [3.0, 3.0], tilt: [each(0.0, -0.5, 1.0)] }
  bell = refitted(start, 200_000, x => -((x[0] - 1.0).powi(2) / 4.0 + (x[1] - x[0]).powi(2)) / 2.0)
  expect bell.position.all(t => t.is_near(1.0, 0.1)) and bell.spreads[1].is_near(1.0, 0.1)

  // The move of 1 along the ridge is added to its variance of 4.
  expect bell.spreads[0].is_near(5.0.sqrt(), 0.1) and bell.tilt[0].is_near(5.0.sqrt(), 0.15)
}

test "fewer points than axes don't squash a bell" {
  start = Bell { position: [0.0; 30], spreads: [1.0; 30] }
  bell = refitted(start, each(0, 1, 2, 10), x => -math.dot(x, x) / 2.0)
  expect bell.spreads.all(spread => 0.7 < spread < 1.4)
}

expect triangular_root([[4.0], [2.0, 10.0]]) == [[2.0], [1.0, 3.0]]

test "a normal that's cut in half, or down to a flat stretch, has the textbook's moments" {
  (mean, deviation) = cut_normal(Profile { center: 50.0, spread: 1.0 }, sides(1)[0])
  expect mean.is_near(-0.79788, 1e-5) and deviation.is_near(0.60281, 1e-5)

  spread = each(5e3, 1e9)
  flat = cut_normal(Profile { center: -50.0, spread }, sides(1)[0])
  expect (flat.0 * spread).is_near(50.0, 0.01) and (flat.1 * spread).is_near(28.87, 0.01)
}
