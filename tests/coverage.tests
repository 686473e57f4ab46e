// No part of the box is given up on, whatever its size and whatever was seen in learning.

import random
import vegas { Grid, Options, integrate, integrate_from }

// Each draws the grid toward a small part of the unit square.
type Lure = corner | far_edge | needle | late_zeros

fn Lure.value(self, x: F64, y: F64, call: Int) -> F64 {
  match self {
    :corner => if x < 0.1 and y < 0.1 { 1.0 } else { 0.0 }
    :far_edge => -(200.0 * (x + y)).exp()
    :needle => (-((x - 0.3).powi(2) + (y - 0.6).powi(2)) / 1e-4).exp()
    :late_zeros => if call < 15_000 and x > 0.9 and y < 0.1 { 1e-200 } else { 0.0 }
  }
}

fn share_of(side: (F64, F64), coordinate: F64) -> F64 { (coordinate - side.0) / (side.1 - side.0) }

// It takes over a hundred bins for one to be too wide, and several rounds to get there.
fn lured_grid(lure: Lure, box: [(F64, F64)]) -> Grid {
  var rng = random.new(1), calls = 0
  integrate(
    x => {
      calls += 1
      lure.value(share_of(box[0], x[0]), share_of(box[1], x[1]), calls)
    },
    box,
    40_000,
    edit rng,
    Options { learning_rounds: 8, measuring_rounds: 2 },
  ).grid
}

test "the grid leaves each stretch of a side a hundredth of its even share" {
  lure = each(Lure.all)
  box = each(
    [(0.0, 1e-9), (-3e12, 1e12)],
    [(-1e200, 0.0), (5e-200, 6e-200)],
    [(1e6, 1e6 + 0.01), (0.0, 1.0)],
  )
  for axis, edges in lured_grid(lure, box).edges() {
    shares = edges.map(edge => share_of(box[axis], edge))
    bins = edges.size - 1
    expect bins == 400
    for bin in 0..bins {
      expect 1.0 / F64(bins) >= 0.01 * (shares[bin + 1] - shares[bin])
    }
  }
}

test "stretching the box stretches the grid, and changes nothing else" {
  lure = each(Lure.all)
  exponents = [-600, 300]
  stretched = lured_grid(lure, exponents.map(exponent => (0.0, 1.0.ldexp(exponent)))).edges()
  for axis, edges in lured_grid(lure, [(0.0, 1.0); 2]).edges() {
    expect stretched[axis] == edges.map(edge => edge.ldexp(exponents[axis]))
  }
}

test "points fall evenly over every combination of bins, however uneven those are" {
  max_cells = each(1, 5, 1 << 20)
  edges: List<List<F64>> = [[0.0, 1e-12, 1e-9], [-1e9, 0.0, 1.0, 3.0], [5.0, 6.0, 6.5]]
  var rng = random.new(1), hits = Map<List<Int>, Int>()
  _ = integrate_from(
    x => {
      // Each bin is cut in half, to see that the points fill it.
      hits.increment(List.filled_by(3, axis => {
        bin = edges[axis].count(edge => edge <= x[axis]) - 1
        2 * bin + Int(share_of((edges[axis][bin], edges[axis][bin + 1]), x[axis]) >= 0.5)
      }))

      0.0
    },
    Grid.from_edges(edges),
    38_400,
    edit rng,
    Options { learning_rounds: 0, max_cells },
  )

  // Each should get 400, give or take 20.
  expect hits.size == 4 * 6 * 4
  for _, count in hits { expect 320 <= count <= 480 }
}

test "the points leave no gap in a side, even at the rim of a cell" {
  max_cells = each(1, 6)
  var rng = random.new(1), sides: List<List<F64>> = [[0.0, 1.0], [0.0, 1.0], [0.0, 1.0]]
  _ = integrate(
    x => {
      for axis, edit side in sides { side.push(x[axis]) }
      0.0
    },
    [(0.0, 1.0); 3],
    100_000,
    edit rng,
    Options { learning_rounds: 0, max_cells },
  )

  // Chance leaves a gap of 25 times the mean in under one side in 100,000.
  for edit side in sides {
    side.sort()
    for at in 1..side.size { expect side[at] - side[at - 1] < 25.0 / 100_000.0 }
  }
}

test "learning from nothing but zeros leaves the grid as it was" {
  grid = Grid.from_edges([List.filled_by(26, at => F64(at * at))])
  var rng = random.new(1)
  expect integrate_from(_ => 0.0, grid, 4_000, edit rng).grid.edges() == grid.edges()
}
