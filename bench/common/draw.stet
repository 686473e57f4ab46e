// Draws the figures of a trial at random.

import random { Rng }

// Each order of magnitude is as likely as the next.
pub fn any_between(low: F64, high: F64, edit rng: Rng) -> F64 {
  low * (high / low).pow(rng.float())
}

pub fn any_count(low: F64, high: F64, edit rng: Rng) -> Int {
  any_between(low, high, edit rng).to_int() else panic("it's finite")
}

pub fn any_sign(edit rng: Rng) -> F64 {
  if rng.below(2) == 0 { -1.0 } else { 1.0 }
}

// It has either sign, and a size from 1e-200 to 1e200.
pub fn any_scale(edit rng: Rng) -> F64 { any_sign(edit rng) * 10.0.powi(rng.below(401) - 200) }
