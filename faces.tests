import random
import ./helpers { sample_at }
import ./per_bell { BellId }
import ./sample { Origin }

const count = 2_000
const as_named = Origin.bell(BellId { role: :named, peak: 0 })

// Spreads points evenly over the bins of one axis, in a mixed order.
fn missed_of(take edges: List<F64>, f: fn(F64) -> F64) -> F64 {
  grid = Grid.from_edges([edges])
  mapping = grid.mapping()
  var faces = Faces.new(grid, grid.bells()), location = mapping.blank_location()
  for at in 0..count {
    weight = mapping.place([(F64(at * 7_919 % count) + 0.5) / F64(count)], edit location)
    faces.add(grid, sample_at(location.point, location.bins), weight.times(f(location.point[0])))
  }

  faces.missed(count)
}

test "a power of the distance is followed to either face, on any bins and at any scale" {
  power = each(0.51, 0.9, 0.98)
  scale = each(1.0, -1e-290, 1e290)
  edges: List<F64> = [2.0, 2.01, 2.5, 4.0]
  (face, bin_width) = each((2.0, 0.01), (4.0, 1.5))
  nearest = bin_width * 3.0 * 0.5 / F64(count)
  beyond = nearest.pow(1.0 - power) / (1.0 - power)
  level = nearest * nearest.pow(-power)
  missed = missed_of(edges, x => scale * (x - face).abs().pow(-power))
  expect (missed / scale.abs() / (beyond - level)).is_near(1.0, 1e-6)
}

test "a steep edge is judged alike at each face of each axis" {
  dimensions = each(1, 2, 3, 4, 9, 40)
  steep_axis = each(0..dimensions)
  box = List.filled_by(dimensions, axis => (F64(axis), F64(axis + 1)))
  face = each(box[steep_axis].0, box[steep_axis].1)
  grid = Grid.uniform(box)
  mapping = grid.mapping()
  var faces = Faces.new(grid, grid.bells())
  var location = mapping.blank_location()
  var rng = random.new(1)
  for at in 0..1_000 {
    var unit_point = List.filled_by(dimensions, _ => rng.float())
    unit_point[steep_axis] = (F64(at) + 0.5) / 1_000.0
    weight = mapping.place(unit_point, edit location)
    faces.add(
      grid,
      sample_at(location.point, location.bins),
      weight.times((location.point[steep_axis] - face).abs().pow(-0.9)),
    )
  }

  // That's the integral up to the nearest point, less what a level height would give.
  expect faces.missed(1_000).is_near(9.0 * 0.0005.pow(0.1), 1e-6)
}

test "what the two faces miss is added up" {
  one = missed_of([0.0, 1.0], x => x.pow(-0.9))
  expect missed_of([0.0, 1.0], x => min(x, 1.0 - x).pow(-0.9)).is_near(2.0 * one, 1e-9)
}

test "nothing is missed beside a mild edge, a level one or a stretch of zeros" {
  power = each(-2.0, 0.0, 0.49)
  expect missed_of([0.0, 1.0], x => x.pow(-power)) == 0.0
  expect missed_of([0.0, 1.0], x => if x < 0.04 { 0.0 } else { x.pow(-3.0) }) == 0.0
}

test "an edge with no integral is followed as x^-0.99, from the middle probe" {
  // That one is 99 times as far from the face as the nearest.
  expect missed_of([0.0, 1.0], x => 1.0 / x).is_near(99.0 * 99.0.pow(-0.01), 1e-9)
}

test "noise in the heights isn't taken for a steep edge" {
  var rng = random.new(1), fooled = 0
  for _ in 0..100 {
    fooled += Int(missed_of([0.0, 1.0], _ => (20.0 * rng.float()).exp()) > 0.0)
  }

  expect fooled <= 3
}

test "a few values that are far lower, or 0, don't hide a steep edge" {
  factor = each(0.0, 1e-200)
  var calls = 0
  missed = missed_of([0.0, 1.0], x => {
    calls += 1
    x.pow(-0.9) * if calls % 16 == 0 { factor } else { 1.0 }
  })

  expect (missed / missed_of([0.0, 1.0], x => x.pow(-0.9))).is_near(1.0, 0.3)
}

test "points that crowd onto the last float are taken to hide the steepest edge" {
  // The points in the bin of no width are left out.
  gap = F64.epsilon() / 2.0
  missed = missed_of([0.0, 1.0 - gap, 1.0, 1.0], _ => 3.0)
  expect (missed / (3.0 * gap)).is_near(99.0, 1e-9)
}

test "a bell's points are judged by themselves, and count by their share" {
  face = each(0.0, 1.0)
  grid = Grid.uniform([(0.0, 1.0)])
  bell = Bell { position: [face], spreads: [0.01] }
  var faces = Faces.new(grid, PerBell.filled_by(1, _ => bell))
  for at in 0..500 {
    distance = (F64(at) + 0.5) / 1e4
    x = (face - distance).abs()
    weight = Wide.exp(-bell.log_density_along(0, grid.axes[0], x))
    faces.add(grid, sample_at([x], [0], as_named), weight.times(distance.pow(-0.9)))

    // The grid's points are nearer, and level.
    faces.add(grid, sample_at([(face - distance / 1e3).abs()], [0]), Wide.of(1.0))
  }

  expect faces.missed(1_000).is_near(9.0 * 5e-5.pow(0.1) / 2.0, 1e-6)
}

test "the slope of a peak that's far from a face isn't taken for a steep edge" {
  grid = Grid.uniform([(0.0, 1.0)])
  var faces = Faces.new(grid, PerBell.filled_by(1, _ => Bell { position: [0.5], spreads: [0.1] }))
  for at in 0..100 {
    x = 0.4 + F64(at) / 500.0
    faces.add(grid, sample_at([x], [0], as_named), Wide.exp(-100.0 * x))
  }

  expect faces.missed(100) == 0.0
}
