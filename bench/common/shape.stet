// The functions that the benches integrate.

import math { pi, tau }
import ./normal { normal }

pub type Shape =
  | flat
  // A normal density has its center, its width and the correlation between every two axes.
  | normal(F64, F64, F64)
  // The same, with every second axis reversed about its center.
  | mirrored(F64, F64, F64)
  // The exponential density with this rate on every axis.
  | decay(F64)
  // These two have a top of 1, and only vary along one axis. After the axis comes the decay's rate,
  // or the bell's center and width.
  | decay_along(Size, F64)
  | bell_along(Size, F64, F64)
  // The size of the coordinate on this axis, to minus a power.
  | edge(Size, F64)
  // An edge on the first axis where the cut keeps the point, and 0 elsewhere.
  | cut_edge(Cut, F64)
  // An edge on the first axis, but 0 at its very tip.
  | spike(F64)
  // The sum of the distances from these coordinates, to minus a power. Later axes don't matter.
  | corner(List<F64>, F64)
  // The straight distance from 0, to minus this power.
  | round_corner(F64)
  // 1 up to this place on the first axis, and then 0.
  | step(F64)
  // The integrands of a random walk on the body-centered and the simple cubic lattice.
  | walk
  | lattice
  // One over the distance from this tip, with the square multiplied out.
  | inverse_distance(List<F64>)

pub table Cut | dimensions: Size | kept_share: F64 {
  half        | 3                | 0.5
  corner      | 4                | 1.0 / 6.0
}

fn Cut.keeps(self, x: [F64]) -> Bool {
  match self {
    :half => x[1] > x[2]
    :corner => x[1] + x[2] + x[3] < 1.0
  }
}

pub fn bell(center: F64, width: F64) -> Shape { :normal(center, width, 0.0) }

pub fn Shape.value(self, x: [F64]) -> F64 {
  match self {
    :flat => 1.0
    :normal(center, width, r) => normal(x, center, width, r)
    :mirrored(center, width, r) => {
      image = List.filled_by(x.size, i => if i % 2 == 0 { x[i] } else { 2.0 * center - x[i] })
      normal(image, center, width, r)
    }
    :decay(rate) => rate.powi(x.size) * (-rate * math.sum(x)).exp()
    :decay_along(axis, rate) => (-rate * x[axis]).exp()
    :bell_along(axis, center, width) => (-((x[axis] - center) / width).powi(2) / 2.0).exp()
    :edge(axis, power) => x[axis].abs().pow(-power)
    :cut_edge(cut, power) => if cut.keeps(x) { x[0].pow(-power) } else { 0.0 }
    :spike(power) => if x[0] == 0.0 { 0.0 } else { x[0].abs().pow(-power) }
    :corner(tip, power) =>
      math.sum_of_pairs(x[..tip.size], tip, (t, end) => (t - end).abs()).pow(-power)
    :round_corner(power) => math.dot(x, x).pow(-power / 2.0)
    :step(place) => if x[0] < place { 1.0 } else { 0.0 }
    :walk => 1.0 / (pi.powi(3) * (1.0 - x[0].cos() * x[1].cos() * x[2].cos()))
    :lattice => 1.0 / (tau.powi(x.size) * (F64(x.size) - math.sum_of(x, t => t.cos())))
    :inverse_distance(tip) =>
      1.0 / (math.dot(x, x) - 2.0 * math.dot(x, tip) + math.dot(tip, tip)).sqrt()
  }
}
