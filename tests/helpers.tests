// What the tests of named peaks share.

import vegas { Estimate, Options, Peak }

pub const square = [(0.0, 1.0); 2]
pub const no_learning = Options { learning_rounds: 0 }

pub fn named(dimensions: Size, position: F64, width: F64) -> Peak {
  Peak { position: List.filled(dimensions, position), widths: List.filled(dimensions, width) }
}

pub fn is_right(found: Estimate, exact: F64) -> Bool {
  found.integral.is_near(exact, 4.0 * found.standard_error)
}
