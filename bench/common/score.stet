// Counts how a trial's runs ended, and holds the counts to their limits.

import vegas { Estimate }

// A run misleads if its verdict is :agree, and it's over five of its standard errors from the exact
// answer.
pub fn misleads(found: Estimate, exact: F64) -> Bool {
  found.verdict == :agree and not found.integral.is_near(exact, 5.0 * found.standard_error)
}

// A run is precise if it agrees, with a standard error under 1% of the exact answer.
pub fn is_precise(found: Estimate, exact: F64) -> Bool {
  found.verdict == :agree and found.standard_error < 0.01 * exact.abs()
}

// The counts are out of a hundred runs.
pub data Limits {
  most_misleading: Int = 5,
  most_failed: Int = 0,
  least_agreed: Int = 0,
  least_precise: Int = 0,

  // The typical error has to be under this.
  allowed_error: F64? = none,
}

pub const usually = 90

// Refusing every run would mislead nobody, so an easy trial has to keep its verdict.
pub const easy = Limits { least_agreed: usually }

// A run fails if the function gives NaN or an infinity.
pub data Score {
  runs: Int = 0,
  failed: Int = 0,
  agreed: Int = 0,
  precise: Int = 0,
  misleading: Int = 0,
  squared_errors: F64 = 0.0,
}

pub fn Score.add(edit self, found: Estimate, exact: F64) {
  @runs += 1
  @agreed += Int(found.verdict == :agree)
  @precise += Int(is_precise(found, exact))
  @misleading += Int(misleads(found, exact))
  @squared_errors += ((found.integral - exact) / exact).powi(2)
}

pub fn Score.add_failure(edit self) {
  @runs += 1
  @failed += 1
}

// The root mean square of every answer's relative error, whatever its verdict.
fn Score.typical_error(self) -> F64 { (@squared_errors / F64(@runs - @failed)).sqrt() }

pub fn Score.is_within(self, limits: Limits) -> Bool {
  100 * @misleading <= limits.most_misleading * @runs
    and 100 * @failed <= limits.most_failed * @runs
    and 100 * @agreed >= limits.least_agreed * @runs
    and 100 * @precise >= limits.least_precise * @runs
    and if limits.allowed_error is some(allowed) { @typical_error() < allowed } else { true }
}

pub Score is Shown {
  fn text(self) -> Text {
    "error {@typical_error().to_fixed(4)}, {@agreed} agreed, {@precise} within 1%, "
      + "{@misleading} misleading, {@failed} failed, of {@runs}"
  }
}
