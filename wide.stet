// Numbers with a wider range than F64.
//
// A point's weight is a product with a factor for each axis, and a variance squares it. Either can
// leave the range of F64 when the integral itself doesn't: a likelihood near 1e-200 would get a
// standard error of 0.

// The number `fraction * 2^exponent`.
pub type Wide { fraction: F64, exponent: Int }

pub fn Wide.of(number: F64) -> Wide { Wide { fraction: number, exponent: 0 } }

// e to this power, which has to be finite.
pub fn Wide.exp(power: F64) -> Wide {
  exponent = (power / 2.0.ln()).floor().to_int() else panic("the power is finite")
  Wide { fraction: (power - F64(exponent) * 2.0.ln()).exp(), exponent }
}

pub inline fn Wide.times(self, factor: F64) -> Wide {
  product = @fraction * factor
  if 1e-150 < product.abs() < 1e150 { return Wide { fraction: product, exponent: @exponent } }

  (left, left_exponent) = @fraction.frexp()
  (right, right_exponent) = factor.frexp()
  Wide { fraction: left * right, exponent: @exponent + left_exponent + right_exponent }
}

pub fn Wide.is_zero(self) -> Bool { @fraction == 0.0 }

// The natural logarithm of the number's size, which is minus infinity for 0.
pub fn Wide.log_size(self) -> F64 { @fraction.abs().ln() + F64(@exponent) * 2.0.ln() }

// A power of two in which a run of Wide numbers is added up as plain floats. It starts below any
// number, and grows so that the largest one so far can safely be squared and summed.
pub type Unit { exponent: Int = -(1 << 48) }

pub fn Unit.new() -> Unit { Unit {} }

// How far a number may be above the unit. It's generous, since each change of unit means that
// all the sums so far have to be converted.
const headroom = 1e30

// Grows the unit if this number needs it. It then returns the power of two, which is negative,
// that converts amounts in the old unit to the new one.
pub inline fn Unit.grow_for(edit self, number: Wide) -> Int? {
  if @measure(number).abs() <= headroom { return none }

  previous = @exponent
  @exponent = number.exponent + number.fraction.frexp().1
  previous - @exponent
}

pub inline fn Unit.measure(self, number: Wide) -> F64 {
  number.fraction.ldexp(number.exponent - @exponent)
}

// Undoes `measure`. The result is infinite if it's too large for an F64.
pub fn Unit.to_float(self, amount: F64) -> F64 { amount.ldexp(@exponent) }

// The natural logarithm of the size that an amount in this unit stands for.
pub fn Unit.log_size(self, amount: F64) -> F64 {
  Wide { fraction: amount, exponent: @exponent }.log_size()
}
