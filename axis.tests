fn axis_of(take edges: List<F64>) -> Axis { Axis.from_edges(edges) else panic("bad edges") }

test "each bin gets an equal share of the samples" {
  axis = axis_of([-2.0, 0.0, 1.0, 2.0, 10.0])
  expect axis.locate(0.125) == Spot { coordinate: -1.0, bin: 0, bin_width: 2.0 }
  expect axis.locate(0.5) == Spot { coordinate: 1.0, bin: 2, bin_width: 1.0 }
  expect axis.locate(0.875) == Spot { coordinate: 6.0, bin: 3, bin_width: 8.0 }
}

test "the ends themselves are never sampled" {
  axis = axis_of([1.0, 2.0])
  expect axis.locate(0.0).coordinate == 1.0 + F64.epsilon()
  expect axis.locate(1.0).coordinate == 2.0 - F64.epsilon()
}

test "edges that don't span a finite width in order are refused" {
  (nan, infinity, largest) = (F64.nan(), F64.infinity(), F64.max_value())
  refused: List<List<F64>> = [
    [],
    [1.0],
    [1.0, 1.0],
    [1.0, 0.0],
    [0.0, 0.6, 0.4, 1.0],
    [0.0, nan, 1.0],
    [nan, 1.0],
    [0.0, infinity],
    [-largest, largest],
    [1.0, 1.0 + F64.epsilon()],
  ]

  for edges in refused { expect Axis.from_edges(edges) is none }
}

test "an axis runs out of floats when its narrowest bin gets more points than it holds" {
  // Each has three bins, and one of them is ten floats wide.
  ten = 10.0 * F64.epsilon()
  edges = each([0.0, 1.0, 1.0 + ten, 2.0], [-1.0 - ten, -1.0, 0.0, 1.0], [-2.0, -1.0, 0.0, 5e-323])
  expect not axis_of(edges).runs_out_of_floats(30) and axis_of(edges).runs_out_of_floats(31)
}

expect not axis_of([-1.0, 0.0, 0.0, 0.5, 0.5, 1.0]).runs_out_of_floats(1 << 50)

expect axis_of([0.0, 8.0]).recut([1.0], 4).edges == [0.0, 2.0, 4.0, 6.0, 8.0]
expect axis_of([0.0, 6.0, 8.0]).recut([3.0, 1.0], 4).edges == [0.0, 2.0, 4.0, 6.0, 8.0]
expect axis_of([0.0, 4.0, 10.0]).recut([1.0, 3.0], 2).edges == [0.0, 6.0, 10.0]

type Bins = List<(u8, u8)> where 1 <= it.size <= 12
type BinCount = Int where 1 <= it <= 40
type Exponent = Int where -1_000 <= it <= 1_000

test "each new bin holds the same weight, at any scale" (
  drawn: Bins,
  bins: BinCount,
  exponent: Exponent,
) {
  var edges: List<F64> = [(-100.0).ldexp(exponent)]
  for at, (width, _) in drawn { edges.push(edges[at] + (F64(width) + 1.0).ldexp(exponent)) }
  weights = drawn.map(((_, weight)) => F64(weight) + 1.0)

  for at, edge in axis_of(edges).recut(weights, bins).edges {
    var below = 0.0
    for bin, weight in weights {
      below += weight * ((edge - edges[bin]) / (edges[bin + 1] - edges[bin])).clamp(0.0, 1.0)
    }

    expect (below / math.sum(weights)).is_near(F64(at) / F64(bins), 1e-10)
  }
}
