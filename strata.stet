// Cuts the unit cube into equal cells, and shares a round's points among them.
//
// The grid can only follow what shows along the axes. Two peaks on a diagonal look to it like 2^d
// peaks, and it's the cells that tell the real ones from the rest.

part proofs/strata

import math

pub type Strata {
  // How many slices each axis is cut into. Cells are numbered with the first axis changing fastest.
  pub readonly slices: List<Int>,

  // Each cell's share of the variance. Each round counts half as much as the one after it.
  noise: List<F64>,

  pub readonly round_size: Int,
}
  claim 1 <= @noise.size and least_points * @noise.size <= @round_size
  claim @noise.size == cell_count(@slices) and every count in @slices { count >= 1 }

pub spec fn cell_count(slices: [Int]) -> Int {
  opaque

  if slices.is_empty() { 1 } else { slices[0] * cell_count(slices[1..]) }
}

// Whether this has one of the slices of each axis.
pub spec fn is_cell(cell: [Int], slices: [Int]) -> Bool {
  opaque

  cell.size == slices.size and every axis, slice in cell { 0 <= slice < slices[axis] }
}

pub spec fn cell_number(cell: [Int], slices: [Int]) -> Int {
  opaque

  if cell.is_empty() or slices.is_empty() { return 0 }
  cell[0] + slices[0] * cell_number(cell[1..], slices[1..])
}

// It takes two points to estimate a cell's variance.
pub const least_points = 2

// This part of the spare points is spread evenly, since a cell that looks quiet may only have been
// unlucky.
const even_share = 0.2

// Makes as many cells as it can, while leaving about half of a round's points to spare.
pub fn Strata.new(dimensions: Size, round_size: Int, max_cells: Size) -> Strata {
  require dimensions >= 1, round_size >= least_points

  claim result.round_size == round_size
  claim terminates

  limit = min(round_size / (2 * least_points), max_cells)
  var slices = List.filled(dimensions, 1), cells = 1, axis = 0
  proof one_slice_each(slices)
  loop {
    invariant every count in slices { 1 <= count <= cells }
    invariant cells == cell_count(slices)
    decreases max(limit - cells, 0)

    more_cells = cells + cells / slices[axis]
    if more_cells > limit { break }
    cells = more_cells
    spec before = slices
    slices[axis] += 1
    proof one_more_slice(before, slices, axis)
    axis = (axis + 1) % dimensions
  }

  Strata { slices, noise: List.filled(cells, 0.0), round_size }
}

pub fn Strata.cells(self) -> Size { @noise.size }

// Steps a cell's slice on each axis to those of the next cell.
pub fn Strata.next_cell(self, edit cell: [Int]) {
  proved require is_cell(cell, @slices)

  claim is_cell(cell, @slices)
  claim cell_number(cell, @slices) == cell_number(old cell, @slices) + 1
    or cell_number(old cell, @slices) == cell_count(@slices) - 1

  for axis in 0..cell.size {
    cell[axis] += 1
    if cell[axis] < @slices[axis] {
      proof carrying_adds_one(old cell, cell, @slices, axis)
      return
    }

    cell[axis] = 0
  }

  proof last_cell(old cell, @slices)
}

// Takes in each cell's variance in the latest round, in any unit.
pub fn Strata.record(edit self, variances: [F64]) {
  require variances.size == @noise.size

  total = math.sum(variances)
  if total == 0.0 { return }
  for cell, edit noise in @noise { noise = (noise + variances[cell] / total) / 2.0 }
}

// Returns how many of these points each cell gets. They're what the next round's peaks leave.
pub fn Strata.allocate(self, points: Int) -> List<Int> {
  require points >= least_points * @cells()

  claim result.size == cell_count(@slices) and result.sum() == points
  claim every count in result { count >= 2 }

  // The best share is in proportion to the standard deviation, but a few points only give a rough
  // idea of that, so this takes it to the power 3/4.
  needs = @noise.map(variance => {
    fourth_root = variance.sqrt().sqrt()
    fourth_root * fourth_root.sqrt()
  })

  total_need = math.sum(needs)
  even = even_share / F64(needs.size)
  weights = needs.map(need => {
    share = if total_need > 0.0 { even + (1.0 - even_share) * need / total_need } else { even }
    (share * 1e15).ceil().to_int(1, 1 << 50) else panic("a share is above 0, and at most 1")
  })

  share_out(points, weights)
}

// Gives each cell the least that it needs, and then the spare points in proportion to its weight.
// Each fraction of a point is carried on to the next cell, so none is lost.
pub fn share_out(points: Int, weights: [Int]) -> List<Int> {
  proved require weights.size >= 1 and points >= least_points * weights.size
  proved require every weight in weights { weight >= 1 }

  claim result.size == weights.size and result.sum() == points
  claim every count in result { count >= least_points }

  spare = points - least_points * weights.size
  whole = weights.sum()
  var counts = List<Int>(), carry: i128 = 0
  for at, weight in weights {
    invariant 0 <= carry < whole and counts.size == at
    invariant (counts.sum() - least_points * at) * whole + carry == spare * weights[..at].sum()

    due = i128(spare) * weight + carry
    counts.push(least_points + Int(due / whole))
    carry = due % whole
  }

  counts
}
