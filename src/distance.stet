// How far apart two floats are, rounded up.
//
// Plain float arithmetic could round an error down, to a limit that it's really just over. The
// least float that isn't below the exact error compares with any limit as the exact error does.

import u128
import ./binary64 { Parts, fraction_size, hidden_bit }

pub const one: Parts = Parts { scale: 0, significand: hidden_bit }

// With this many more bits, a gap is finer than the product of any two floats near it, so rounding
// it up to a whole number can't change the result.
const guard_size = 62
const gap_size = fraction_size + 1 + guard_size

// Returns |a - b| / unit, rounded up. That's infinity if no float is as large. It mustn't be
// subnormal, and a posit's error never is, since no posit is below 2^-960.
pub fn between(a: Parts, b: Parts, unit: Parts) -> F64 {
  if a == b { return 0.0 }

  (larger, smaller) = if a > b { (a, b) } else { (b, a) }
  aligned = (i128(smaller.significand) << guard_size) >> min(larger.scale - smaller.scale, gap_size)
  gap = u128.wrap((i128(larger.significand) << guard_size) - aligned)

  shift = gap_size - gap.bit_width()
  dividend = gap.shl(shift)
  (quotient, remainder) = dividend.high.div_wide(dividend.low, unit.significand)
  float_above(quotient + u64(Int(remainder != 0)), larger.scale - unit.scale - guard_size - shift)
}

// Returns whole * 2^exponent, rounded up.
fn float_above(whole: u64, exponent: Int) -> F64 {
  require whole >= hidden_bit

  excess = whole.bit_width() - (fraction_size + 1)
  F64(((whole - 1) >> excess) + 1).ldexp(exponent + excess)
}
