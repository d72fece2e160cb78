// A number with a float's digits, but no limit on its size.
//
// A new row can be in any proportion to a baseline's rows, so a step on the way to its answer can
// overflow or vanish as a float, even though the answer fits in one.

// It stands for `fraction * 2^exponent`. The fraction is 0, or else from 0.5 to 1 in size.
pub type Wide { pub readonly fraction: F64, pub readonly exponent: Int }

// Returns `value * 2^exponent`, for a finite value.
pub fn Wide.new(value: F64, exponent: Int = 0) -> Wide {
  (fraction, shift) = value.frexp()
  Wide { fraction, exponent: exponent + shift }
}

// Returns the nearest float, which is infinite if the number is too large.
pub fn Wide.float(self) -> F64 { @fraction.ldexp(@exponent) }

pub fn Wide.plus(self, other: Wide) -> Wide {
  if other.fraction == 0.0 { return self }
  if @fraction == 0.0 { return other }

  top = max(@exponent, other.exponent)
  Wide(@fraction.ldexp(@exponent - top) + other.fraction.ldexp(other.exponent - top), top)
}

pub fn Wide.minus(self, other: Wide) -> Wide { @plus(Wide { ..other, fraction: -other.fraction }) }

pub fn Wide.times(self, other: Wide) -> Wide {
  Wide(@fraction * other.fraction, @exponent + other.exponent)
}

pub fn Wide.over(self, other: Wide) -> Wide {
  Wide(@fraction / other.fraction, @exponent - other.exponent)
}

pub fn Wide.squared(self) -> Wide { @times(self) }

pub fn Wide.sqrt(self) -> Wide {
  Wide(@fraction.ldexp(@exponent.floor_mod(2)).sqrt(), @exponent.floor_div(2))
}

pub fn Wide.abs(self) -> Wide { Wide { ..self, fraction: @fraction.abs() } }

pub fn Wide.exceeds(self, other: Wide) -> Bool { @minus(other).fraction > 0.0 }
