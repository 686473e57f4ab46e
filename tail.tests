import random

fn index_of(values: [F64], scale: F64 = 1.0) -> F64 {
  var tail = Tail.new()
  for value in values { tail.add(Wide.of(value).times(scale)) }
  expect tail.count == values.size
  tail.index(values.size)
}

test "the index of a power law is its power" {
  power = each(0.0, 0.5, 0.9)
  values = List.filled_by(20_000, at => (F64(at) + 0.5).pow(-power))
  expect index_of(values).is_near(power, 0.005)
}

test "the hundred largest sizes count, in any order and at any scale" {
  scale = each(1.0, -1e-305, 1e305)
  stride = each(1, 7_919, 19_999)
  values = List.filled_by(20_000, at => match at * stride % 20_000 {
    0..=49 => -24_000.0
    50..=99 => 6_000.0
    100 => 3_000.0
    else => 1_000.0
  })

  expect index_of(values, scale).is_near(4.0.ln(), 1e-12)
}

test "a short run counts only as many as the square root of its points" {
  expect index_of([1.0, 16.0, 0.0, 4.0, 1.0, 2.0, 8.0, 1.0, 0.0]).is_near(4.0.ln(), 1e-12)
}

test "what was added before the unit grew still counts" {
  expect index_of([1.0, 1e20, 1e10, 1e40]).is_near(1e20.ln(), 1e-12)
}

test "zeros aren't part of the tail" {
  expect index_of([0.0, 5.0, 0.0, 5.0]) == 0.0
  expect index_of([0.0, each(0.0, 5.0), 0.0, 0.0]) == F64.infinity()
}

// The index as NOTES.md defines it, from all the values at once.
fn plain_index(values: [F64]) -> F64 {
  sizes = values.map(value => value.abs()).filter(size => size != 0.0).sorted().reversed()
  count = min(min(100, values.size.isqrt()), sizes.size - 1)
  if count < 1 { return F64.infinity() }
  math.sum_of(sizes[..count], size => size.ln() - sizes[count].ln()) / F64(count)
}

type Count = Int where 0 <= it <= 12_000
type Decades = Int where 0 <= it <= 100

test "the index is that of a plain sort of all the values" (
  count: Count,
  decades: Decades,
  zeros_in_256: u8,
  seed: Int,
) {
  var rng = random.new(seed), values = List<F64>()
  for _ in 0..count {
    value = (rng.float() - 0.5) * 10.0.powi(rng.below(decades + 1))
    values.push(if rng.below(256) < zeros_in_256 { 0.0 } else { value })
  }

  (found, expected) = (index_of(values), plain_index(values))
  expect found == expected or found.is_near(expected, 1e-10)
}

test "values that fade away don't drop to zero, in whichever order they come" {
  (values, drops) = each(
    ([0.0, -1.0, 1e-9], true),
    ([2.0, 1.0, 1e-9], false),
    ([0.0, 1.0, 1e-40], false),
    ([1e-40, 1.0, 0.0], false),
  )
  var tail = Tail.new()
  for value in values { tail.add(Wide.of(value)) }
  expect tail.drops_to_zero() == drops
}
