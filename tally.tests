type Cell = List<i16> where 2 <= it.size <= 6
type Cells = List<Cell> where 1 <= it.size <= 5

// The textbook's formulas for a stratified sample.
fn plain_round(cells: [List<F64>]) -> Round {
  var integral = 0.0, variance = 0.0, magnitude = 0.0
  for values in cells {
    n = F64(values.size)
    mean = math.sum(values) / n
    integral += mean / F64(cells.size)
    magnitude += math.sum_of(values, value => value.abs()) / n / F64(cells.size)
    squares = math.sum_of(values, value => (value - mean).powi(2))
    variance += squares / (n - 1.0) / n / F64(cells.size).powi(2)
  }

  Round { integral, standard_error: variance.sqrt(), magnitude }
}

fn tallied(cells: [List<F64>], scale: F64) -> Round {
  var tally = Tally.new()
  for values in cells {
    for value in values { tally.add(Wide.of(value).times(scale)) }
    tally.finish_cell()
  }

  tally.round()
}

test "a tally agrees with the textbook at any scale" (drawn: Cells) {
  cells = drawn.map(cell => cell.map(value => F64(value)))
  expected = plain_round(cells)
  for scale in [1.0, 1e-290, 1e290] {
    found = tallied(cells, scale)
    expect (found.integral / scale).is_near(expected.integral, 1e-9)
    expect (found.standard_error / scale).is_near(expected.standard_error, 1e-9)
    expect (found.magnitude / scale).is_near(expected.magnitude, 1e-9)
  }
}

test "what was added before the unit grew still counts" {
  cells: List<List<F64>> = [[1.0, 5e29], [2e29, 4e29, 3e30], [-1e30, 2e30]]
  (found, expected) = (tallied(cells, 1.0), plain_round(cells))
  expect found.integral.is_near(expected.integral, 1e15)
  expect found.standard_error.is_near(expected.standard_error, 1e15)
  expect found.magnitude.is_near(expected.magnitude, 1e15)
}

test "the cells' variances are those of one point, and stay in one unit as it grows" {
  cells: List<List<F64>> = [[1.0, 2e29], [1e30, 3e30, 5e30]]
  var tally = Tally.new()
  for values in cells {
    for value in values { tally.add(Wide.of(value)) }
    tally.finish_cell()
  }

  expect (tally.variances[1] / tally.variances[0]).is_near(4e60 / 2e58, 1e-9)
}
