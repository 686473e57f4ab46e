expect Strata.new(1, 4_000, 1 << 20).slices == [1_000]
expect Strata.new(3, 4_000, 1 << 20).slices == [10, 10, 10]
expect Strata.new(3, 4_400, 1 << 20).slices == [11, 10, 10]
expect Strata.new(3, 4_400, 20).slices == [3, 3, 2]
expect Strata.new(6, 40, 1 << 20).slices == [2, 2, 2, 1, 1, 1]
expect Strata.new(2, 2, 1 << 20).allocate(2) == [2]
expect share_out(16, [1, 3, 6]) == [3, 5, 8]
expect share_out(Int.max_value(), [1 << 49, 1 << 49]) == [(1 << 62) - 1, 1 << 62]

type Dimensions = Int where 1 <= it <= 9
type RoundSize = Int where 2 <= it <= 3_000

test "the cells tile the cube, each once" (dimensions: Dimensions, round_size: RoundSize) {
  strata = Strata.new(dimensions, round_size, 1 << 20)
  var cell = List.filled(dimensions, 0), seen = Set<List<Int>>(), product = 1
  for _ in strata.allocate(round_size) {
    for axis, slice in cell { expect 0 <= slice < strata.slices[axis] }
    expect not seen.has(cell)
    seen.add(copy cell)
    strata.next_cell(edit cell)
  }

  for slices in strata.slices { product *= slices }
  expect seen.size == product
}

test "noisy cells get the extra points, and quiet ones keep some" {
  var strata = Strata.new(1, 1_008, 4)
  expect strata.allocate(1_008) == [252, 252, 252, 252]

  // Of the 1,000 spare points, 200 are spread evenly, and 800 go by 8 to 1.
  strata.record([0.0, 256.0, 0.0, 1.0])
  counts = strata.allocate(1_008)
  for cell, expected in [52, 763, 52, 141] { expect (counts[cell] - expected).abs() <= 1 }

  strata.record([0.0; 4])
  expect strata.allocate(1_008) == counts
}
