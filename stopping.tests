import ./wide { Wide }

// Ten thousand points, whose hundred largest give this index.
fn tail_with(index: F64, has_zero: Bool) -> Tail {
  var tail = Tail.new()
  for at in 0..9_999 {
    tail.add(Wide.of(if at < 100 { index.exp() } else { 1.0 }))
  }

  tail.add(Wide.of(if has_zero { 0.0 } else { 1.0 }))
  tail
}

test "an agreement is narrow if over half an error may have been missed" {
  (missed_errors, expected) = each((0.5, false), (0.51, true))
  expect is_narrow(2, 0.001, missed_errors, tail_with(0.0, false)) == expected
}

test "an agreement is narrow if the run is somewhat noisy and its tail somewhat heavy" {
  (relative_error, index, expected) =
    each((0.0101, 0.26, true), (0.0099, 0.6, false), (0.09, 0.24, false))
  expect is_narrow(2, relative_error, 0.0, tail_with(index, false)) == expected
}

test "an agreement is narrow if a few rounds saw a drop to 0, and claim a tiny error" {
  (rounds, relative_error, has_zero, expected) = each(
    (7, 0.00049, true, true),
    (8, 0.00049, true, false),
    (7, 0.00051, true, false),
    (2, 0.00049, false, false),
  )
  expect is_narrow(rounds, relative_error, 0.0, tail_with(0.0, has_zero)) == expected
}
