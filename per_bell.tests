test "each bell has its own value, and the named bells come first" {
  var values = PerBell.filled_by(2, id => "{id.role.name} {id.peak}")
  values.of(BellId { role: :learned, peak: 0 }).add("!")
  expect values.in_order() == ["named 0", "named 1", "learned 0!", "learned 1"]
  expect values.ids().map(id => values.of(id)) == values.in_order()
}
