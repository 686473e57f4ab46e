// Fits a bell to the points that were drawn around its peak.
//
// The points are measured in the old bell's own offsets, where a perfect fit has a mean of 0 and
// the identity for its covariance. The bell is moved by as much of the difference as stands out
// from chance. While it's far off, a few values outweigh the rest, so they're flattened first.

import math { tau }
import ./axis { Axis }
import ./bell { Bell, Profile, tilt_size }

// A point, and the logarithm of its weighted value's size, which is finite.
pub data Hit { point: List<F64>, log_size: F64 }

// Values are flattened until this many points matter, and as many more for each axis.
const effective_points_per_axis = 10.0

// But this share of them is always enough, since a fit can only move if some count for more.
const most_effective_share = 0.3

// The old bell counts for this many points, which keeps the covariance of a few positive definite.
const prior_points = 3.0

// The weighted mean and covariance of some rows. Row i of the covariance stops at the diagonal.
data Moments { mean: List<F64>, covariance: List<List<F64>> }

pub fn fitted(bell: Bell, axes: [Axis], hits: [Hit]) -> Bell {
  if hits.size < 2 { return bell }

  weights = flattened_weights(hits, axes.size)
  rows = hits.map(hit => standardized(bell, axes, hit.point))
  moved(bell, axes, moments_of(rows, weights).beyond_chance(effective_points(weights)))
}

// How many equal weights would carry as much information as these.
fn effective_points(weights: [F64]) -> F64 {
  math.sum(weights).powi(2) / math.dot(weights, weights)
}

// The sizes, to the largest power that makes enough of them matter.
fn flattened_weights(hits: [Hit], dimensions: Size) -> List<F64> {
  enough = effective_points_per_axis * F64(dimensions + 1)
  wanted = min(enough, most_effective_share * F64(hits.size))
  largest = hits.map(hit => hit.log_size).max() else panic("there are hits")
  var power = 1.0
  loop {
    weights = hits.map(hit => (power * (hit.log_size - largest)).exp())
    if effective_points(weights) >= wanted { return weights }
    power *= 0.8
  }
}

// The point's offsets, adjusted for what the faces cut off. Without that, a peak on a face would
// seem to be narrower, and to lie inside the box.
fn standardized(bell: Bell, axes: [Axis], point: [F64]) -> List<F64> {
  var offsets = List<F64>(), row = List<F64>()
  for index, axis in axes {
    profile = bell.profile(axis, offsets)
    offsets.push(profile.offset(point[index]))
    (mean, deviation) = cut_normal(profile, axis)
    row.push((offsets[index] - mean) / deviation)
  }

  row
}

// The mean and standard deviation of the offsets in a normal peak that has this center and spread,
// and is cut off at the axis's ends.
fn cut_normal(profile: Profile, axis: Axis) -> (F64, F64) {
  (low, high) = (max(profile.offset(axis.low()), -6.0), min(profile.offset(axis.high()), 6.0))
  if high - low == 12.0 { return (0.0, 1.0) }

  // So short a stretch is flat, and the formula's terms would cancel.
  if high - low < 0.01 { return ((low + high) / 2.0, (high - low) / 12.0.sqrt()) }

  area = ((high / 2.0.sqrt()).erf() - (low / 2.0.sqrt()).erf()) * tau.sqrt() / 2.0
  (at_low, at_high) = ((-low * low / 2.0).exp() / area, (-high * high / 2.0).exp() / area)
  mean = at_low - at_high
  (mean, (1.0 + low * at_low - high * at_high - mean * mean).sqrt())
}

fn moments_of(rows: [List<F64>], weights: [F64]) -> Moments {
  total = math.sum(weights)
  dimensions = rows[0].size
  var mean = List<F64>(), columns = List<List<F64>>(), covariance = List<List<F64>>()
  for index in 0..dimensions {
    mean.push(math.sum_of_pairs(rows, weights, (row, weight) => weight * row[index]) / total)
    columns.push(
      List.filled_by(
        rows.size,
        at => (weights[at] / total).sqrt() * (rows[at][index] - mean[index]),
      )
    )
    covariance.push(columns.map(column => math.dot(column, columns[index])))
  }

  Moments { mean, covariance }
}

// Shrinks the means, the variances and the correlations toward those of a perfect fit.
fn Moments.beyond_chance(self, points: F64) -> Moments {
  dimensions = @mean.size
  trust = points / (points + prior_points)

  // Points lie closer to their own mean than to the true one, by a variance of 1 / points.
  variances =
    List.filled_by(dimensions, i => trust * (@covariance[i][i] + 1.0 / points) + 1.0 - trust)
  log_variances = variances.map(variance => variance.ln())
  correlations = List.filled_by(dimensions, i => {
    List.filled_by(i, j => trust * @covariance[i][j] / (variances[i] * variances[j]).sqrt())
  })

  mean_kept = share_beyond_chance(@mean, 1.0 / points)
  variance_kept = share_beyond_chance(log_variances, 2.0 / points)
  tilt_kept = share_beyond_chance(correlations.flat_map(row => row), 1.0 / points)
  deviations = log_variances.map(log => (variance_kept * log / 2.0).exp())
  mean = @mean.map(m => mean_kept * m)
  covariance = List.filled_by(dimensions, i => {
    List.filled_by(i + 1, j => {
      correlation = if j == i { 1.0 } else { tilt_kept * correlations[i][j] }

      // A bell is stretched along its move, or it could shrink before it had reached the top.
      deviations[i] * deviations[j] * correlation + mean[i] * mean[j]
    })
  })

  Moments { mean, covariance }
}

// James and Stein's factor for estimates that each have this variance by chance.
fn share_beyond_chance(estimates: [F64], variance: F64) -> F64 {
  by_chance = F64(estimates.size) * variance
  seen = math.dot(estimates, estimates)
  if seen > by_chance { 1.0 - by_chance / seen } else { 0.0 }
}

// Cholesky's triangular root of a positive definite matrix.
fn triangular_root(matrix: [List<F64>]) -> List<List<F64>> {
  var root = List<List<F64>>()
  for i, given in matrix {
    var row = List<F64>()
    for j in 0..i {
      row.push((given[j] - math.dot(row, root[j][..j])) / root[j][j])
    }

    row.push((given[i] - math.dot(row, row)).sqrt())
    root.push(row)
  }

  root
}

// The bell whose points would have these moments, as the old one measures them.
fn moved(bell: Bell, axes: [Axis], moments: Moments) -> Bell {
  root = triangular_root(moments.covariance)
  var position = List<F64>(), spreads = List<F64>(), tilt = List<F64>()
  var offsets = List<F64>(), deviations = List<F64>()

  // Row i gives old offset i in terms of the new offsets.
  var change = List<List<F64>>()
  for i, axis in axes {
    profile = bell.profile(axis, offsets)
    deviations.push(cut_normal(profile, axis).1)
    position.push(axis.nearest(profile.center + moments.mean[i] * deviations[i] * profile.spread))
    offsets.push(profile.offset(position[i]))
    spreads.push(profile.spread * root[i][i])
    change.push(List.filled_by(i + 1, j => root[i][j] * deviations[i] / deviations[j]))

    var leans = copy change[i][..i]
    for k, lean in bell.tilt_row(i) {
      for j, amount in change[k] { leans[j] += lean * amount }
    }

    tilt.append(leans.map(lean => lean / root[i][i]))
  }

  Bell { position, spreads, tilt: if tilt.all(lean => lean == 0.0) { [] } else { tilt } }
}
