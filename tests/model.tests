// Works a run's answer out again by the textbook, from just the calls that the function saw and the
// grid that was returned.

import math { pi }
import random
import vegas { Grid, Options, Peak, Round, integrate_from, integrate_with_peaks }

data Call { point: List<F64>, value: F64 }

// The step between two cells, whose heights are in order.
fn plain_step(a: [F64], b: [F64]) -> F64 {
  (a_top, b_top) = (a[a.size - 1], b[b.size - 1])
  gap = max(b[0] - a_top, a[0] - b_top)
  largest = (a + b).map(height => height.abs()).max() else panic("a cell has points")
  (gap - (a_top - a[0]) - (b_top - b[0])) / largest
}

// A round's estimate, given that each axis of the unit cube was cut into this many slices. Its
// error has the allowances for a jump that NOTES.md describes.
fn plain_round(calls: [Call], grid: Grid, slices: Int) -> Round {
  all_edges = grid.edges()
  var cells = Map<List<Int>, List<F64>>(), all_heights = Map<List<Int>, List<F64>>()
  for call in calls {
    var cell = List<Int>(), weighted = call.value
    for axis, edges in all_edges {
      bins = F64(edges.size - 1)
      bin = edges.count(edge => edge <= call.point[axis]) - 1
      width = edges[bin + 1] - edges[bin]
      share_below = (F64(bin) + (call.point[axis] - edges[bin]) / width) / bins
      cell.push((share_below * F64(slices)).to_int() else panic("the point is outside the box"))
      weighted *= bins * width
    }

    cells.get_or_insert(cell, []).push(weighted)
    all_heights.get_or_insert(cell, []).push(call.value)
  }

  expect cells.size == slices.pow(all_edges.size)

  volume = 1.0 / F64(cells.size)
  var integral = 0.0, variance = 0.0, magnitude = 0.0
  var jump = 0.0, previous: (F64, F64, F64, List<F64>)? = none
  for cell, values in cells {
    heights = all_heights.get(cell) else panic("each cell has its heights")
    n = F64(values.size)
    mean = math.sum(values) / n
    integral += volume * mean
    squares = math.sum_of(values, value => (value - mean).powi(2))
    variance += volume.powi(2) * squares / (n - 1.0) / n
    magnitude += volume * math.sum_of(values, value => value.abs()) / n

    if previous is some((last_n, last_mean, last_squares, last_heights)) {
      gap = (mean - last_mean).abs() - (2.0 * (squares + last_squares)).sqrt()
      jump = max(jump, volume * gap / (n + last_n))

      step = plain_step(last_heights.sorted(), heights.sorted())
      jump = max(jump, volume * step * max(mean.abs(), last_mean.abs()) / (2.0 * min(n, last_n)))
    }

    previous = (n, mean, squares, heights)
  }

  Round { integral, standard_error: (variance + jump * jump).sqrt(), magnitude }
}

type Few = Int where 1 <= it <= 3
type LearningRounds = Int where 0 <= it <= 3

test "the answer follows from the measured values and the returned grid" (
  dimensions: Few,
  slices: Few,
  learning_rounds: LearningRounds,
  more_rounds: Few,
  spare_budget: u8,
  seed: Int,
) {
  all_edges: List<List<F64>> = [[-1.0, 0.5, 2.0], [0.0, 0.1, 0.2, 3.0], [-0.25, 0.25]]
  start = Grid.from_edges(all_edges[..dimensions])
  measuring_rounds = 1 + more_rounds
  options = Options { learning_rounds, measuring_rounds, max_cells: slices.pow(dimensions) }
  budget = 120 * (learning_rounds + measuring_rounds) + Int(spare_budget)
  var rng = random.new(seed), calls = List<Call>()
  found = integrate_from(x => {
    value = (-3.0 * math.sum_of(x, t => t * t)).exp() - 0.1
    calls.push(Call { point: x, value })
    value
  }, start, budget, edit rng, options)

  round_size = budget / (learning_rounds + measuring_rounds)
  measured = calls[learning_rounds * round_size..]
  rounds = measured.chunks(round_size).map(chunk => plain_round(chunk, found.grid, slices))
  expect found.rounds.size == measuring_rounds and rounds.size == measuring_rounds
  for at, round in rounds {
    expect found.rounds[at].integral.is_near(round.integral, 1e-12)
    expect found.rounds[at].standard_error.is_near(round.standard_error, 1e-12)
    expect found.rounds[at].magnitude.is_near(round.magnitude, 1e-12)
  }

  n = F64(measuring_rounds)
  mean = math.sum_of(rounds, round => round.integral) / n
  from_errors = math.sum_of(rounds, round => round.standard_error.powi(2)).sqrt() / n
  squares = math.sum_of(rounds, round => (round.integral - mean).powi(2))
  expect found.integral.is_near(mean, 1e-12)
  expect found.standard_error.is_near(max(from_errors, (squares / (n - 1.0) / n).sqrt()), 1e-12)
}

// The density of logistic distributions with the peak's standard deviations, cut to the unit cube.
fn density_around(peak: Peak, point: [F64]) -> F64 {
  var density = 1.0
  for axis, center in peak.position {
    scale = peak.widths[axis] * 3.0.sqrt() / pi
    below = [0.0, point[axis], 1.0].map(x => 1.0 / (1.0 + ((center - x) / scale).exp()))
    density *= below[1] * (1.0 - below[1]) / scale / (below[2] - below[0])
  }

  density
}

test "with peaks, a round is the sum of each value over the density of all the points there" (
  figures: [[u8; 4]; 2],
  seed: Int,
) {
  peaks = figures.map(four => Peak {
    position: four[..2].map(n => F64(n) / 255.0),
    widths: four[2..].map(n => (F64(n) / 25.0 - 7.0).exp()),
  })

  options = Options { learning_rounds: 0, measuring_rounds: 2, max_cells: 1 }
  var rng = random.new(seed), calls = List<Call>()
  found = integrate_with_peaks(
    x => {
      calls.push(Call { point: x, value: x[0] - x[1] * x[1] })
      x[0] - x[1] * x[1]
    },
    [(0.0, 1.0); 2],
    peaks,
    2 * 219,
    edit rng,
    options,
  )

  // The box keeps 22 points, and each peak five as named and two as learned. Of the other 183, the
  // box has half and each peak a quarter. The first of a peak's 48 as learned is its scout, which
  // lies where NOTES.md says and doesn't count.
  for at, round in found.rounds {
    var counted = copy calls[219 * at..219 * (at + 1)]
    for index, peak in reverse peaks {
      scout = counted.remove(10 + 48 * index)
      for axis, t in scout.point {
        (center, width) = (peak.position[axis], min(peak.widths[axis], 1.0))
        gap = min(max(5e-8, 5e-6 * width), 5e-4 * width) * [1.0, 2.0.sqrt()][axis] * F64(at + 1)
        expect t.is_near(if center <= 0.5 { center + gap } else { center - gap }, 0.2 * gap)
      }
    }

    integral = math.sum_of(counted, call => {
      call.value / (113.0 + 52.0 * math.sum_of(peaks, peak => density_around(peak, call.point)))
    })

    expect round.integral.is_near(integral, 1e-9)
  }
}
