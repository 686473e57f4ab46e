// Lemmas about how the cells are numbered.

part of strata

// No two cells share a number, and none is numbered beyond the count. So a walk through all the
// numbers misses no cell.
pub proof fn each_cell_has_its_own_number(a: [Int], b: [Int], slices: [Int]) {
  require is_cell(a, slices), is_cell(b, slices)

  claim 0 <= cell_number(a, slices) < cell_count(slices)
  claim 0 <= cell_number(b, slices)
  claim if cell_number(a, slices) == cell_number(b, slices) { a == b }

  if not slices.is_empty() { each_cell_has_its_own_number(a[1..], b[1..], slices[1..]) }
}

proof fn one_slice_each(slices: [Int]) {
  require every count in slices { count == 1 }

  claim cell_count(slices) == 1

  if not slices.is_empty() { one_slice_each(slices[1..]) }
}

proof fn one_more_slice(before: [Int], later: [Int], axis: Int) {
  require 0 <= axis < before.size, later.size == before.size, before[axis] >= 1
  require every i, count in later { count == before[i] + Int(i == axis) }

  claim cell_count(before) == before[axis] * (cell_count(later) - cell_count(before))

  if axis > 0 { one_more_slice(before[1..], later[1..], axis - 1) }
}

pub proof fn first_cell(cell: [Int], slices: [Int]) {
  require every slice in cell { slice == 0 }

  claim cell_number(cell, slices) == 0

  if not cell.is_empty() and not slices.is_empty() { first_cell(cell[1..], slices[1..]) }
}

proof fn last_cell(cell: [Int], slices: [Int]) {
  require cell.size == slices.size, every axis, slice in cell { slice == slices[axis] - 1 }

  claim cell_number(cell, slices) == cell_count(slices) - 1

  if not slices.is_empty() { last_cell(cell[1..], slices[1..]) }
}

proof fn carrying_adds_one(cell: [Int], next: [Int], slices: [Int], axis: Int) {
  require 0 <= axis < slices.size, cell.size == slices.size, next.size == slices.size
  require every i in 0..axis { cell[i] == slices[i] - 1 and next[i] == 0 }
  require next[axis] == cell[axis] + 1, every i in axis + 1..slices.size { next[i] == cell[i] }

  claim cell_number(next, slices) == cell_number(cell, slices) + 1

  if axis > 0 {
    carrying_adds_one(cell[1..], next[1..], slices[1..], axis - 1)
  }
}
