fn side(low: F64, high: F64) -> Axis { Axis.from_edges([low, high]) else panic("bad side") }

// In the middle, on a corner, wider than the box, and tilted so far that it leaves by a face.
fn any_bell() -> Bell {
  each(
    Bell { position: [0.4, 0.5], spreads: [0.1, 0.2] },
    Bell { position: [0.0, 1.0], spreads: [0.2, 0.1] },
    Bell { position: [0.9, 0.0], spreads: [3.0, 1e308] },
    Bell { position: [0.3, 0.8], spreads: [0.2, 0.1], tilt: [2.0] },
  )
}

test "the density adds up to 1 over the box, and the points follow it" {
  bell = any_bell()
  axes = [side(0.0, 1.0), side(0.0, 1.0)]
  var offsets = [0.0; 2], point = [0.0; 2], chances = [0.0; 16], hits = [0; 16]
  for row in 0..200 {
    for column in 0..200 {
      point = [(F64(row) + 0.5) / 200.0, (F64(column) + 0.5) / 200.0]
      density = bell.log_density(axes, point, edit offsets).exp()
      expect density.ln() <= bell.log_ceiling(axes) - bell.fall(axes, point, edit offsets)
      chances[4 * (row / 50) + column / 50] += density / 40_000.0
    }
  }

  expect math.sum(chances).is_near(1.0, 1e-4)

  var rng = random.new(1)
  for _ in 0..40_000 {
    bell.draw(axes, edit rng, edit offsets, edit point)
    hits[4 * (4.0 * point[0]).to_int_clamped() + (4.0 * point[1]).to_int_clamped()] += 1
  }

  for square, chance in chances {
    expect F64(hits[square]).is_near(40_000.0 * chance, 4.0 * (40_000.0 * chance).sqrt() + 1.0)
  }
}

test "a width is the standard deviation of the points, at any scale" {
  scale = each(1.0, 1e-300, 1e300)
  bell = Bell { position: [0.0, 0.0], spreads: [2.0 * scale, 4.0 * scale], tilt: [0.75] }
  expect bell.width(0) == 2.0 * scale and (bell.width(1) / scale).is_near(5.0, 1e-12)

  axes = List.filled(2, side(-1e3 * scale, 1e3 * scale))
  var rng = random.new(1), offsets = [0.0; 2], point = [0.0; 2], squares = 0.0
  for _ in 0..20_000 {
    bell.draw(axes, edit rng, edit offsets, edit point)
    squares += (point[1] / scale).powi(2)
  }

  expect (squares / 20_000.0).sqrt().is_near(5.0, 0.1)
}
