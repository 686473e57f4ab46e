import bytes { Bytes }
import codec
import json { Json }

test "a uniform grid stretches the unit cube over the box, and weighs points by its volume" {
  grid = Grid.uniform([(0.0, 4.0), (-3.0, 3.0)])
  mapping = grid.mapping()
  var location = mapping.blank_location()
  expect mapping.place([0.25, 0.75], edit location) == Wide.of(24.0)
  expect location.point == [1.0, 1.5]
}

test "a bad box is refused, with the axis that's at fault" {
  expect Grid.uniform([]) fails :no_axes
  expect Grid.uniform([(0.0, 1.0), (2.0, 2.0)]) fails :bad_axis(1)
  expect "{BadBox.bad_axis(1)}" == "axis 1 has to run from low to high, over a finite width"
}

test "more bins keep a grid's shape" {
  grid = Grid.from_edges([[0.0, 1.0, 9.0]])
  expect grid.with_bins(4).edges() == [[0.0, 0.5, 1.0, 5.0, 9.0]]
}

const square = [(0.0, 1.0); 2]
const middle = Peak { position: [0.5, 0.5], widths: [0.1, 0.1] }

test "peaks may repeat, lie on a corner and have any width above 0, and recutting keeps them" {
  peaks = [middle, middle, Peak { position: [-0.0, 1.0], widths: [5e-324, F64.max_value()] }]
  grid = Grid.uniform(square).with_peaks(peaks).with_bins(2).recut([[1.0, 2.0], [3.0, 1.0]])
  expect grid.named_peaks() == peaks and grid.learned_peaks() == peaks
}

data Saved is Json, Bytes { grid: Grid }
data Unchecked is Json, Bytes { grid: List<List<F64>> }

const tilted_rows: List<List<F64>> = [
  [0.0, 0.25, 1.0],
  [0.0, 1.0],
  [],
  [-0.0, 1.0],
  [0.1, 5e-324],
  [0.3, 0.4],
  [0.1, 4.0],
  [0.75],
  [0.6],
]

test "saved peaks are read and written again bit for bit" {
  (text, raw) =
    (json.encode(Unchecked { grid: tilted_rows }), bytes.encode(Unchecked { grid: tilted_rows }))
  saved = json.decode<Saved>(text)
  expect saved.grid.named_peaks() == [Peak { position: [0.0, 1.0], widths: [0.1, 5e-324] }]
  expect saved.grid.learned_peaks() == [Peak { position: [0.3, 0.4], widths: [0.1, 5.0] }]
  expect json.encode(saved) == text and bytes.encode(saved) == raw
  expect bytes.try_decode<Saved>(raw) is some(read) and bytes.encode(read) == raw
}

fn is_refused(take rows: List<List<F64>>) -> Bool {
  saved = Unchecked { grid: rows }
  json.try_decode<Saved>(json.encode(saved)) is none
    and bytes.try_decode<Saved>(bytes.encode(saved)) is none
}

test "a saved peak with a number that makes no sense is refused" {
  (row, number) =
    each((3, 1.5), (4, 0.0), (5, -0.1), (6, 0.0), (6, -1.0), (7, 1e308), (8, -0.1), (8, 1.1))
  var rows = copy tilted_rows
  rows[row][0] = each(number, F64.nan(), F64.infinity())
  expect is_refused(rows)
}

test "a saved peak with too many numbers or too few is refused" {
  row = each(2..9)
  var longer = copy tilted_rows
  longer[row].push(0.5)
  expect is_refused(longer) and is_refused(tilted_rows[..row] + tilted_rows[row + 1..])
  expect row == 2 or is_refused(tilted_rows[..row])
}

test "saved peaks that share out more than all the points are refused" {
  expect is_refused(tilted_rows + tilted_rows[2..])
}

test "a grid that was saved before there were peaks opens with none, and is saved as it was" {
  text = `{"grid":[[0,0.25,1],[0,1]]}`
  raw = codec.from_hex(
    "8116b562f1030000000000000000000000000000d03f000000000000f03f"
      + "f1020000000000000000000000000000f03f"
  ) else panic("bad hex")

  saved = each(json.try_decode<Saved>(text), bytes.try_decode<Saved>(raw)) else panic("refused")
  expect saved.grid.edges() == [[0.0, 0.25, 1.0], [0.0, 1.0]] and saved.grid.named_peaks() == []
  expect json.encode(saved) == text and bytes.encode(saved) == raw
}
