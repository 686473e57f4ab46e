type Cell = List<i16> where 2 <= it.size <= 6
type Cells = List<Cell> where 1 <= it.size <= 5

fn mean_of(values: [F64]) -> F64 { math.sum(values) / F64(values.size) }

fn squares_of(values: [F64]) -> F64 {
  math.sum_of(values, value => (value - mean_of(values)).powi(2))
}

// The textbook's formulas for a stratified sample, with the allowance for a jump in NOTES.md.
fn plain_round(cells: [List<F64>]) -> Round {
  var integral = 0.0, variance = 0.0, magnitude = 0.0
  for values in cells {
    n = F64(values.size)
    integral += mean_of(values) / F64(cells.size)
    magnitude += math.sum_of(values, value => value.abs()) / n / F64(cells.size)
    variance += squares_of(values) / (n - 1.0) / n / F64(cells.size).powi(2)
  }

  var jump = 0.0
  for at in 1..cells.size {
    (a, b) = (cells[at - 1], cells[at])
    gap = (mean_of(a) - mean_of(b)).abs() - (2.0 * (squares_of(a) + squares_of(b))).sqrt()
    jump = max(jump, gap / F64(a.size + b.size) / F64(cells.size))
  }

  Round { integral, standard_error: (variance + jump * jump).sqrt(), magnitude }
}

// The function is 1 everywhere, so the values are the weights.
fn tallied(cells: [List<F64>], scale: F64) -> Round {
  var tally = Tally.new()
  for values in cells {
    for value in values { tally.add(Wide.of(value).times(scale), 1.0) }
    tally.finish_cell()
  }

  tally.round()
}

test "a tally agrees with the textbook at any scale" (drawn: Cells) {
  cells = drawn.map(cell => cell.map(value => F64(value)))
  expected = plain_round(cells)
  for scale in [1.0, 1e-290, 1e290] {
    found = tallied(cells, scale)
    expect (found.integral / scale).is_near(expected.integral, 1e-9)
    expect (found.standard_error / scale).is_near(expected.standard_error, 1e-9)
    expect (found.magnitude / scale).is_near(expected.magnitude, 1e-9)
  }
}

test "what was added before the unit grew still counts" {
  cells: List<List<F64>> = [[1.0, 5e29], [2e29, 4e29, 3e30], [-1e30, 2e30]]
  (found, expected) = (tallied(cells, 1.0), plain_round(cells))
  expect found.integral.is_near(expected.integral, 1e15)
  expect found.standard_error.is_near(expected.standard_error, 1e15)
  expect found.magnitude.is_near(expected.magnitude, 1e15)
}

test "a jump between two cells adds one point's share of them to the error" {
  cells: List<List<F64>> = [[1.0, 1.0], [0.0, 0.0], [8.0, 8.0], [8.0, 8.0]]
  expect tallied(cells, 1.0).standard_error.is_near(8.0 / 4.0 / 4.0, 1e-12)
}

test "a jump that a cell's own points show adds nothing more" {
  cells: List<List<F64>> = [[0.0, 0.0], [0.0, 8.0, 8.0, 8.0]]
  expect tallied(cells, 1.0).standard_error.is_near(1.0, 1e-12)
}

test "a jump from before the unit grew still counts" {
  cells: List<List<F64>> = [[1.0, 1.0], [1e30, 1e30], [1.9e30, 1.9e30], [2.8e30, 2.8e30]]
  expect tallied(cells, 1.0).standard_error.is_near(1e30 / 4.0 / 4.0, 1e15)
}

test "a step in the heights counts by the cell with fewer points, however the weights range" {
  (far_heights, step) =
    each(([0.0, 0.0], 1.0), ([-1.0, -1.0], 2.0), ([0.0, 0.25], 0.5), ([0.0, 0.6], 0.0))
  scale = each(1.0, -1e308, 1e-300)
  noisy = List.filled_by(100, at => (F64(1 + 8 * (at % 2)), 1.0))
  var cells: List<List<(F64, F64)>> = [noisy, far_heights.map(height => (0.0, height))]
  if each(false, true) { cells.reverse() }

  var tally = Tally.new()
  for points in cells {
    for (value, height) in points { tally.add(Wide.of(value), scale * height) }
    tally.finish_cell()
  }

  // The noisy cell's mean is 5, with a variance of 16 / 99.
  error = (16.0 / 99.0 + (step * 5.0 / 4.0).powi(2)).sqrt() / 2.0
  expect tally.round().standard_error.is_near(error, 1e-12)
}

test "the cells' variances are those of one point, and stay in one unit as it grows" {
  cells: List<List<F64>> = [[1.0, 2e29], [1e30, 3e30, 5e30]]
  var tally = Tally.new()
  for values in cells {
    for value in values { tally.add(Wide.of(value), 1.0) }
    tally.finish_cell()
  }

  expect (tally.variances[1] / tally.variances[0]).is_near(4e60 / 2e58, 1e-9)
}
