// A spike can be named at its tip. bench/spikes.stet counts over many seeds.

import math { pi }
import random
import vegas { Options, Peak, integrate_from, integrate_with_peaks }
import ./helpers { is_right, named, no_learning, square }

test "a spike that's named at its tip isn't called there, or taken for a ridge that was missed" {
  var rng = random.new(each(1, 2, 3))
  found = integrate_with_peaks(
    x => 1.0 / math.sum_of(x, t => (t - 0.5).powi(2)).sqrt(),
    [(0.0, 1.0); 3],
    [named(3, 0.5, 0.2)],
    10_000,
    edit rng,
  )
  expect found.verdict == :agree and is_right(found, 2.380077)
}

test "a mild or a slanted spike isn't taken for a missed ridge, even in two measuring rounds" {
  (power, slant, width) = (each(0.2, 0.5, 1.0), each(0.0, 0.9, -0.9), each(0.01, 0.2))
  var rng = random.new(1)
  found = integrate_with_peaks(
    x => (math.dot(x, x) + slant * x[0] * x[1]).pow(-power / 2.0),
    [(-0.5, 0.5); 3],
    [named(3, 0.0, width)],
    20_000,
    edit rng,
    Options { learning_rounds: 2, measuring_rounds: 2 },
  )
  expect found.verdict == :agree
}

test "a named peak isn't called on the diagonal, where a function may be infinite too" {
  var rng = random.new(each(1, 2, 3))
  _ = integrate_with_peaks(
    x => {
      expect not x[0].is_near(x[1], 1e-8)
      (x[0] - x[1]).abs().pow(-0.2)
    },
    square,
    [named(2, 0.5, 0.01)],
    1_000,
    edit rng,
    no_learning,
  )
}

test "the random walk's integral comes out right, though it rounds to infinity near its tips" {
  tips: List<List<F64>> = [[0.0, 0.0, 0.0], [pi, pi, 0.0], [pi, 0.0, pi], [0.0, pi, pi]]
  var rng = random.new(1)
  found = integrate_with_peaks(
    x => 1.0 / (pi.powi(3) * (1.0 - x[0].cos() * x[1].cos() * x[2].cos())),
    [(0.0, pi); 3],
    tips.map(position => Peak { position, widths: [0.01; 3] }),
    100_000,
    edit rng,
  )
  expect found.verdict == :agree and is_right(found, 1.393204)
}

// How far the point is from the tip on the axis where that's most, as a share of the side.
fn sides_from(tip: [F64], point: [F64], box: [(F64, F64)]) -> F64 {
  var most = 0.0
  for axis, (low, high) in box {
    most = max(most, (point[axis] - tip[axis]).abs() / (high - low))
  }

  most
}

// Each side has a size of its own. A tip may be on a face, or nearly so, and a width is from a
// ten-thousandth of its side to ten sides.
test "no run calls a spike where it rounds to infinity, in any box and wherever it's named" {
  var rng = random.new(each(0..100))
  var box = List<(F64, F64)>(), peak = named(0, 0.0, 0.0)
  for _ in 0..2 + rng.below(6) {
    side = 10.0.powi(rng.below(41) - 20)
    low = side * [0.0, -0.5, -1.0, 30.0][rng.below(4)]
    box.push((low, low + side))
    peak.position.push(low + side * [0.0, 1.0, 1e-8, 1.0 - 1e-8, 0.5, rng.float()][rng.below(6)])
    peak.widths.push(side * 10.0.powi(rng.below(6) - 4))
  }

  options = Options { learning_rounds: 2 * rng.below(2), measuring_rounds: 2 + rng.below(4) }
  var grid = integrate_with_peaks(_ => 1.0, box, [peak], 100, edit rng, no_learning).grid
  for _ in 0..2 {
    grid = integrate_from(x => {
      distance = sides_from(peak.position, x, box)
      expect distance > 4e-8
      1.0 / distance
    }, grid, 300, edit rng, options).grid
  }
}
