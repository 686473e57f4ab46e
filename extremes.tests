type Capacity = Int where 1 <= it <= 5

test "the highest few above the first bar are kept, also when the scale changes" (
  capacity: Capacity,
  earlier: List<i8>,
  later: List<i8>,
) {
  var extremes = Extremes<F64>.new(capacity, above: 0.0)
  for number in earlier {
    if extremes.wants(F64(number)) { extremes.add(F64(number)) }
  }

  rescale(edit extremes, -2)
  for number in later {
    if extremes.wants(F64(number)) { extremes.add(F64(number)) }
  }

  all = earlier.map(number => F64(number) / 4.0) + later.map(number => F64(number))
  highest_first = all.filter(number => number > 0.0).sorted().reversed()
  expect extremes.highest_first() == highest_first.first_items(capacity)
}
