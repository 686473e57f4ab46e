import ./grid { Grid }

fn line(bins: Int) -> Grid { Grid.uniform([(0.0, 1.0)]).with_bins(bins) }

test "the grid closes in on where the values are, but leaves no bin too wide" {
  spare_bins = each(0, 6)
  var grid = line(500)
  for _ in 0..12 {
    var survey = Survey.new(grid)
    for bin in 0..500 {
      axis = grid.axes[0]
      overlap = max(0.0, min(axis.edges[bin + 1], 0.301) - max(axis.edges[bin], 0.3))
      survey.add([bin], Wide.of(-overlap), 1.0)
    }

    grid = survey.improve(grid, spare_bins)
    for bin in 0..500 {
      expect 0.0 < grid.axes[0].bin_width(bin) <= 100.0 / 500.0 + 1e-12
    }
  }

  expect grid.axes[0].edges.count(edge => 0.3 <= edge <= 0.301) > 450
}

test "a flat function keeps a flat grid, however unevenly its points fell" (bins: List<u8>) {
  spare_bins = each(0, 6)
  grid = line(256)
  var survey = Survey.new(grid)
  for bin in bins { survey.add([Int(bin)], Wide.of(3.0), 1.0) }
  for at, edge in survey.improve(grid, spare_bins).axes[0].edges {
    expect edge.is_near(F64(at) / 256.0, 1e-12)
  }
}

test "values are flattened only when too few of them matter" {
  (second, level) = each((1.0, 0), (1e-3, 2), (1e-300, 0))
  var survey = Survey.new(Grid.uniform([(0.0, 1.0); 3]))
  survey.add([0, 0, 0], Wide.of(1.0), 1.0)
  for _ in 0..9 { survey.add([0, 0, 0], Wide.of(second), 1.0) }
  expect survey.level_to_use() == level
}

test "the order of the values doesn't matter, although the unit grows" {
  values = [1e-40, 1e-20, 1.0, 1e40]
  var rising = Survey.new(line(4)), falling = Survey.new(line(4))
  for bin, value in values { rising.add([bin], Wide.of(value), 1.0) }
  for bin, value in reverse values { falling.add([bin], Wide.of(value), 1.0) }
  for level in 0..levels {
    expect rising.effective_points(level).is_near(falling.effective_points(level), 1e-12)
    for bin in 0..4 {
      expect (rising.axes[0][bin].sums[level] / falling.axes[0][bin].sums[level]).is_near(
        1.0,
        1e-12,
      )
    }
  }
}

expect blurred([0.0, 0.0, 1.0, 0.0, 0.0], 1) == [0.0, 1.0, 2.0, 1.0, 0.0]
expect blurred([1.0, 0.0, 0.0, 0.0, 10.0], 2) == [3.0, 2.0, 11.0, 20.0, 30.0]

test "a ripple in the grid dies away" {
  period = each(2, 3, 5)
  spare_bins = each(0, 6)
  var grid = line(60).recut([List.filled_by(60, bin => if bin % period == 0 { 1.1 } else { 1.0 })])
  start = roughness(grid)
  for _ in 0..10 {
    var survey = Survey.new(grid)
    for point in 0..1_200 {
      survey.add([point % 60], Wide.of(grid.axes[0].bin_width(point % 60)), 1.0)
    }

    grid = survey.improve(grid, spare_bins)
  }

  expect roughness(grid) <= start
}

fn roughness(grid: Grid) -> F64 {
  widths = List.filled_by(60, bin => grid.axes[0].bin_width(bin))
  math.sum_of(widths, width => (width - 1.0 / 60.0).powi(2))
}

test "a bin that's much wider than its neighbor is split, although nothing was seen in it" {
  axis = Axis.from_edges([0.0, 0.01, 0.02, 0.51, 1.0]) else panic("bad edges")
  expect List.filled_by(4, bin => splits_needed(axis, bin)) == [0.0, 0.0, 3.0, 0.0]

  mirrored = Axis.from_edges(axis.edges.reversed().map(edge => -edge)) else panic("bad edges")
  expect List.filled_by(4, bin => splits_needed(mirrored, bin)) == [0.0, 3.0, 0.0, 0.0]

  weights = bin_weights(axis, [1.0, 1.0, 0.0, 0.0], 0)
  expect math.sum(weights).is_near(1.0, 1e-12) and (weights[2] - weights[3]).is_near(0.02, 1e-12)
}

test "spare bins let a coarse axis split the wide bin at each foot of a peak" {
  peak = List.filled_by(24, at => 0.5 + 1e-4 * F64(at))
  axis = Axis.from_edges([0.0] + peak + [1.0]) else panic("bad edges")
  importances = List.filled_by(25, bin => F64(Int(0 < bin < 24)))
  weights = bin_weights(axis, importances, 6)
  expect weights[each(0, 24)] > 3.0 / 25.0
}

type Finite = F64 where it.is_finite()
type Edges = List<Finite> where 2 <= it.size <= 12

test "any axis gives each bin a hundredth of its even share, whatever was seen" (
  edges: Edges,
  seen: [u8; 11],
) {
  // With few bins, the share that each one keeps is over the floor by itself.
  (padding, spare_bins) = each((0, 0), (5_000, 0), (24, 6), (5_000, 6))
  sorted = edges.sorted()
  axis = Axis.from_edges(List.filled(padding, sorted[0]) + sorted) else return
  importances = List.filled(padding, 0.0) + seen[..edges.size - 1].map(amount => F64(amount))
  if importances.all(amount => amount == 0.0) { return }  // `improve` stops before this.

  weights = bin_weights(axis, importances, spare_bins)
  expect math.sum(weights).is_near(1.0, 1e-12)
  for bin, weight in weights {
    expect weight >= 0.01 * (axis.bin_width(bin) / (axis.high() - axis.low()))
  }
}
