test "a uniform grid stretches the unit cube over the box, and weighs points by its volume" {
  grid = Grid.uniform([(0.0, 4.0), (-3.0, 3.0)])
  mapping = grid.mapping()
  var sample = mapping.blank_sample()
  expect mapping.place([0.25, 0.75], edit sample) == Wide.of(24.0)
  expect sample.point == [1.0, 1.5]
}

test "a bad box is refused, with the axis that's at fault" {
  expect Grid.uniform([]) fails :no_axes
  expect Grid.uniform([(0.0, 1.0), (2.0, 2.0)]) fails :bad_axis(1)
  expect "{BadBox.bad_axis(1)}" == "axis 1 has to run from low to high, over a finite width"
}

test "more bins keep a grid's shape" {
  grid = Grid.from_edges([[0.0, 1.0, 9.0]])
  expect grid.with_bins(4).edges() == [[0.0, 0.5, 1.0, 5.0, 9.0]]
}
