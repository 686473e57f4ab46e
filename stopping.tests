import ./helpers { evidence_of, plain_grid, values_with }

const grid = plain_grid()

// Ten thousand points, whose hundred largest give this index.
fn evidence_with(index: F64, has_zero: Bool) -> Evidence {
  var values = values_with(index, 10_000)
  if has_zero { values[0] = 0.0 }
  evidence_of(grid, values)
}

test "an agreement is narrow if over half an error may have been missed" {
  (missed_errors, expected) = each((0.5, false), (0.51, true))
  expect is_narrow(2, 0.001, missed_errors, evidence_with(0.0, false)) == expected
}

test "an agreement is narrow if the run is somewhat noisy and its tail somewhat heavy" {
  (relative_error, index, expected) =
    each((0.0101, 0.26, true), (0.0099, 0.6, false), (0.09, 0.24, false))
  expect is_narrow(2, relative_error, 0.0, evidence_with(index, false)) == expected
}

test "an agreement is narrow if a few rounds saw a drop to 0, and claim a tiny error" {
  (rounds, relative_error, has_zero, expected) = each(
    (7, 0.00049, true, true),
    (8, 0.00049, true, false),
    (7, 0.00051, true, false),
    (2, 0.00049, false, false),
  )
  expect is_narrow(rounds, relative_error, 0.0, evidence_with(0.0, has_zero)) == expected
}
