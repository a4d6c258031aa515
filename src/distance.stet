// How far apart two floats are, rounded up.
//
// Plain float arithmetic could round an error down, to a limit that it's really just over. The
// least float that isn't below the exact error compares with any limit as the exact error does.

part proofs/distance

import ./binary64 { Parts, fraction_size, hidden_bit }
import ./definition { float_value, two_to }
import ./magnitude { max_posit_scale }

pub const one: Parts = Parts { scale: 0, significand: hidden_bit }

// With this many more bits, a gap is finer than the product of any two floats near it, so rounding
// it up to a whole number can't change the result.
const guard_size = 62
const gap_size = fraction_size + 1 + guard_size

// Returns |a - b| / unit, rounded up. That's infinity if no float is as large.
pub fn between(a: Parts, b: Parts, unit: Parts) -> F64 {
  // This keeps the result from being subnormal. No posit has a lower scale.
  require max(a.scale, b.scale) - unit.scale >= -max_posit_scale

  claim result >= 0.0
  claim every limit: F64 {
    if limit.is_finite() and limit >= 0.0 {
      (result <= limit)
        == ((a.value() - b.value()).abs() * two_to(0) <= float_value(limit) * unit.value())
    }
  }

  if a == b { return 0.0 }

  (larger, smaller) = if a > b { (a, b) } else { (b, a) }
  gap = gap_between(larger, smaller)
  shift = gap_size - fraction_size - u64(gap >> fraction_size).bit_width()
  (significand, excess) = quotient_below(gap << shift, unit.significand)
  scale = larger.scale - unit.scale - guard_size - shift + excess + fraction_size
  error = binary64.next_above(scale, significand)
  proof {
    quotient_is_scaled(larger, smaller, unit, gap, shift, significand, excess)
    exact = (a.value() - b.value()).abs() * two_to(0)
    step = two_to(scale - 52)
    prove significand * step * unit.value() < exact <= (significand + 1) * step * unit.value()
  }

  error
}

// Returns larger - smaller, rounded up to the last of the guard bits.
inline fn gap_between(larger: Parts, smaller: Parts) -> i128 {
  require smaller < larger

  claim 1 << 61 <= result < 1 << gap_size
  claim is_gap(result, larger, smaller)

  shift = min(larger.scale - smaller.scale, gap_size)
  aligned = (i128(smaller.significand) << guard_size) >> shift
  proof aligning_rounds_up(larger, smaller, aligned)
  (i128(larger.significand) << guard_size) - aligned
}

// Returns the greatest significand * 2^excess that's strictly below dividend / divisor.
inline fn quotient_below(dividend: i128, divisor: u64) -> (u64, Int) {
  require 1 << (gap_size - 1) <= dividend < 1 << gap_size, hidden_bit <= divisor < 2 * hidden_bit

  claim hidden_bit <= result.0 < 2 * hidden_bit and 9 <= result.1 <= 10
  claim result.0 * divisor * (1 << result.1)
    < dividend
    <= (result.0 + 1) * divisor * (1 << result.1)

  (quotient, _) = u64((dividend - 1) >> 64).div_wide(u64.wrap(dividend - 1), divisor)
  prove quotient * divisor < dividend <= (quotient + 1) * divisor
  if quotient >= 1 << 62 { (quotient >> 10, 10) } else { (quotient >> 9, 9) }
}
