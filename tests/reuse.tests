import bytes { Bytes }
import json { Json }
import random
import vegas { Grid, Options, Peak, integrate, integrate_from, integrate_with_peaks }
import ../bench/common/normal { normal }

const box = [(-1.0, 1.0), (0.0, 3.0), (-5.0, 5.0)]

// Its integral over the box is 1.
fn bell(x: [F64], width: F64) -> F64 { normal(x, 0.5, width) }

fn learned_grid() -> Grid {
  var rng = random.new(1)
  integrate(x => bell(x, 0.05), box, 40_000, edit rng).grid
}

test "a learned grid serves a similar function, with no more learning" {
  grid = learned_grid()
  expect grid.box() == box

  var rng = random.new(2)
  options = Options { learning_rounds: 0 }
  reused = integrate_from(x => bell(x, 0.045), grid, 5_000, edit rng, options)
  expect reused.integral.is_near(1.0, 4.0 * reused.standard_error) and reused.standard_error < 0.02
  expect reused.grid.edges() == grid.edges() and reused.evaluations == 5_000
}

test "a grid that was learned for one function can learn another" {
  var rng = random.new(3)
  found = integrate_from(x => x[1], learned_grid(), 40_000, edit rng)
  expect found.integral.is_near(90.0, 4.0 * found.standard_error) and found.standard_error < 0.2
}

data Saved is Json, Bytes { grid: Grid }

type Format = json | bytes

fn saved_and_read(grid: Grid, format: Format) -> Grid {
  match format {
    :json => json.decode<Saved>(json.encode(Saved { grid })).grid
    :bytes => (bytes.try_decode<Saved>(bytes.encode(Saved { grid })) else panic("unreadable")).grid
  }
}

test "a grid that's read back from JSON or bytes gives the same run" {
  grid = learned_grid()
  loaded = saved_and_read(grid, each(Format.all))
  var first = random.new(4), second = random.new(4)
  expect integrate_from(x => bell(x, 0.05), loaded, 1_000, edit first).rounds
    == integrate_from(x => bell(x, 0.05), grid, 1_000, edit second).rounds
}

test "a grid with peaks that's read back keeps them as named and as learned, and gives the same run" {
  peaks = [
    Peak { position: [0.45; 3], widths: [0.1; 3] },
    Peak { position: [0.0; 3], widths: [9.0; 3] },
  ]
  var first = random.new(4)
  learned = integrate_with_peaks(
    x => bell([x[0], x[1], x[2] + x[1] - 0.5], 0.05),
    box,
    peaks,
    4_000,
    edit first,
  )
  loaded = saved_and_read(learned.grid, each(Format.all))
  expect loaded.named_peaks() == peaks and loaded.learned_peaks() == learned.peaks()
  expect Grid.from_edges(loaded.edges()).named_peaks() == []

  var second = copy first
  options = Options { learning_rounds: each(0, 2) }
  again = integrate_from(x => bell(x, 0.05), loaded, 1_000, edit first, options)
  expect again.rounds
    == integrate_from(x => bell(x, 0.05), learned.grid, 1_000, edit second, options).rounds
  expect again.grid.named_peaks() == peaks
  expect (again.peaks() == learned.peaks()) == (options.learning_rounds == 0)
}

test "a damaged grid isn't read" {
  expect json.try_decode<Saved>(`{"grid":[[0,0.25,1]]}`) is not none
  expect json.try_decode<Saved>(each(`{"grid":[]}`, `{"grid":[[0,2,1]]}`, `{"grid":[[]]}`)) is none
}

data Unchecked is Bytes { grid: List<List<F64>> }

fn is_read_from_bytes(take edges: List<List<F64>>) -> Bool {
  bytes.try_decode<Saved>(bytes.encode(Unchecked { grid: edges })) is not none
}

test "a damaged grid isn't read from bytes either" {
  expect is_read_from_bytes([[0.0, 0.25, 1.0]])
  expect not is_read_from_bytes([]) and not is_read_from_bytes([[]])
  expect not is_read_from_bytes([[0.0, each(2.0, F64.nan()), 1.0]])
  expect not is_read_from_bytes([[0.0, F64.infinity()]])

  whole = bytes.encode(Saved { grid: Grid.uniform(box) })
  for size in 0..whole.size { expect bytes.try_decode<Saved>(whole[..size]) is none }
}

type Edges = List<F64> where 2 <= it.size <= 8

test "any grid is read back bit for bit" (drawn: Edges, format: Format) {
  extremes: List<F64> = [-F64.max_value(), -0.1, -0.0, 0.0, 5e-324]
  grid = Grid.from_edges([drawn.sorted(), extremes]) catch _ { return }
  read_back = saved_and_read(grid, format).edges()
  expect read_back.size == 2
  for axis, edges in grid.edges() {
    expect read_back[axis].map(edge => edge.bits()) == edges.map(edge => edge.bits())
  }
}

test "any edges that make a grid can be learned from" (drawn: Edges, seed: Int) {
  grid = Grid.from_edges([drawn.sorted(), [0.0, 0.0, 1.0, 1.0]]) catch _ { return }
  var rng = random.new(seed)
  found = integrate_from(x => x[1] * 1e-10, grid, 400, edit rng)
  expect found.grid.box() == grid.box() and found.integral >= 0.0
  expect Grid.from_edges(found.grid.edges()) succeeds
}

test "a bin from 0 to -0 is like any other of no width" {
  grids = [-0.0, 0.0].map(zero => {
    // This has enough bins to keep them, and the bin of no width is in the middle.
    edges = List.filled_by(42, at => if at == 21 { zero } else { F64(at - 20 - Int(at > 21)) })
    var rng = random.new(1)
    integrate_from(_ => 1.0, Grid.from_edges([edges]), 4_000, edit rng, Options {
      learning_rounds: 1,
    }).grid.edges()
  })

  expect grids[0] == grids[1]
}

test "an axis that has more bins than learning would give it keeps them" {
  grid = Grid.from_edges([List.filled_by(51, at => F64(at)), [0.0, 1.0]])
  var rng = random.new(1)
  found = integrate_from(x => x[0], grid, 4_000, edit rng)
  expect found.grid.edges().map(edges => edges.size - 1) == [50, 25]
}

test "a bin of no width adds nothing to the integral" {
  grid = Grid.from_edges([[0.0, 0.5, 0.5, 0.5, 1.0]])
  var rng = random.new(1)
  options = Options { learning_rounds: 0, max_cells: 4 }
  found = integrate_from(x => if x[0] == 0.5 { 1e300 } else { 3.0 }, grid, 400, edit rng, options)
  expect found.integral.is_near(3.0, 1e-14)
}
