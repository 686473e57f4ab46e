fn to_float(number: Wide) -> F64 {
  var unit = Unit.new()
  _ = unit.grow_for(number)
  unit.to_float(unit.measure(number))
}

test "a product can leave the range of F64 and come back" {
  (out, back) = each((1e300, 1e-300), (1e-300, 1e300))
  var product = Wide.of(-3.0)
  for _ in 0..5 { product = product.times(out) }
  for _ in 0..5 { product = product.times(back) }
  expect to_float(product).is_near(-3.0, 1e-14)
}

test "a product that fits is the plain one" (a: F64, b: F64) {
  if (a * b).is_finite() and (a * b).abs() >= F64.smallest_normal() {
    expect to_float(Wide.of(a).times(b)) == a * b
  }
}

test "a unit grows only for a much larger number, and says how to convert" {
  var unit = Unit.new()
  expect unit.grow_for(Wide.of(1e300).times(0.0)) is none
  expect unit.grow_for(Wide.of(1e-200)) is not none
  expect unit.grow_for(Wide.of(-1e-190)) is none

  before = unit.measure(Wide.of(1e-200))
  shift = unit.grow_for(Wide.of(-1e-100)) else panic("the unit should grow")
  expect before.ldexp(shift) == unit.measure(Wide.of(1e-200))
}
