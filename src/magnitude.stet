// Positive numbers in binary scientific notation, which is how posits of every format are computed
// with.

// The widest fraction that a posit has is 29 bits, and one more is needed to round it.
pub const fraction_size = 30
pub const hidden_bit = 1 << fraction_size

// This has room for the product of any two posits, whose scales are within 960 of zero.
pub type Scale = Int where -2000 <= it <= 2000
pub type Significand = Int where hidden_bit <= it < 2 * hidden_bit

// The number significand / hidden_bit * 2^scale.
pub data Magnitude { scale: Scale, significand: Significand }

// An exact result, cut to the bits that a Magnitude holds. That, and whether anything was cut off,
// is all that rounding needs to know.
pub data Truncated { floor: Magnitude, is_inexact: Bool }

// Returns whole * 2^exponent.
pub inline fn truncate(whole: u64, exponent: Int) -> Truncated {
  require whole > 0, -2000 < exponent + whole.bit_width() <= 2000

  size = whole.bit_width()
  aligned = whole << (64 - size)
  Truncated {
    floor: Magnitude {
      scale: exponent + size - 1,
      significand: Int(aligned >> (63 - fraction_size)),
    },
    is_inexact: (aligned <<% (fraction_size + 1)) != 0,
  }
}
