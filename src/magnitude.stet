// Positive numbers in binary scientific notation, which is how posits of every format are computed
// with.

part big_numbers
part proofs/truncation, proofs/decimals

import big { Nat }
import ./definition { Exact, are_digits, decimal_size, two_to, value_at }

// The widest fraction that a posit has is 29 bits, and one more is needed to round it.
pub const fraction_size = 30
pub const hidden_bit = 1 << fraction_size

// No posit's scale is further from zero than this, which is 960. The widest range is posit<32,5>'s,
// whose regime goes 30 steps each way, with 2^5 scales in a step.
pub const max_posit_scale = (32 - 2) << 5

// A Magnitude has to reach the last bit in the product of the two smallest posits, which is a
// quire's unit. That takes 1980, and the rest of this round 2000 is spare.
pub const max_magnitude_scale = (2 * (max_posit_scale + fraction_size)).round_up(100)

// The place of the smallest Magnitude's last bit.
const min_exponent = -max_magnitude_scale - fraction_size

pub type Scale = Int where -max_magnitude_scale <= it <= max_magnitude_scale
pub type Significand = Int where hidden_bit <= it < 2 * hidden_bit

// The number significand / hidden_bit * 2^scale.
pub data Magnitude { scale: Scale, significand: Significand }

// Numbers the magnitudes in order, with one at zero. It's the scale followed by the fraction.
pub fn Magnitude.rank(self) -> Int { (@scale << fraction_size) + (@significand - hidden_bit) }

pub fn Magnitude.from_rank(rank: Int) -> Magnitude {
  require -max_magnitude_scale * hidden_bit <= rank <= max_magnitude_scale * hidden_bit

  Magnitude { scale: rank >> fraction_size, significand: hidden_bit + (rank & (hidden_bit - 1)) }
}

// An exact result, cut to the bits that a Magnitude holds. That, and whether anything was cut off,
// is all that rounding needs to know.
pub data Truncated { floor: Magnitude, is_inexact: Bool }

// Twice the floor's rank. An inexact number gets the odd rank between its two neighbors'.
pub fn Truncated.rank(self) -> Int { 2 * @floor.rank() + Int(@is_inexact) }

pub spec fn Magnitude.value(self) -> Int {
  claim result == value_at(@rank()) by { unfold value_at(@rank()) }

  @significand * two_to(@scale - fraction_size)
}

pub spec fn Truncated.stands_for(self, exact: Exact) -> Bool {
  rest = exact.versus(@floor.value())
  next = (@floor.significand + 1) * two_to(@floor.scale - fraction_size)
  exact.is_positive() and rest >= 0 and exact.versus(next) < 0 and @is_inexact == (rest > 0)
}

// Returns whole * 2^exponent.
pub inline fn truncate(whole: u64, exponent: Int) -> Truncated {
  require whole > 0,
    exponent >= min_exponent,
    -max_magnitude_scale < exponent + whole.bit_width() <= max_magnitude_scale

  claim result.stands_for(:ratio(whole * two_to(exponent), 1))

  size = whole.bit_width()
  aligned = whole << (64 - size)
  significand = Int(aligned >> (63 - fraction_size))
  is_inexact = (aligned <<% (fraction_size + 1)) != 0
  proof {
    rest = Int(aligned) - significand * (1 << 33)
    cutting_keeps_the_value(whole, exponent, size, significand, rest)
  }

  Truncated { floor: Magnitude { scale: exponent + size - 1, significand }, is_inexact }
}

// A magnitude within the range of the widest format.
pub type Operand = Magnitude where -max_posit_scale <= it.scale <= max_posit_scale

// How far a significand is shifted up, to make room for the low bits of a result.
const guard_size = fraction_size + 1

pub inline fn sum(larger: Operand, smaller: Operand) -> Truncated {
  require smaller.scale <= larger.scale

  claim result.stands_for(:ratio(larger.value() + smaller.value(), 1))

  total = (larger.significand << guard_size) + aligned_to(larger.scale, smaller)
  truncated = truncate(u64(total), larger.scale - fraction_size - guard_size)
  proof aligning_keeps_the_result(larger, smaller, 1, truncated)
  truncated
}

pub inline fn difference(larger: Operand, smaller: Operand) -> Truncated {
  require smaller.rank() < larger.rank()

  claim result.stands_for(:ratio(larger.value() - smaller.value(), 1))

  rest = (larger.significand << guard_size) - aligned_to(larger.scale, smaller)
  truncated = truncate(u64(rest), larger.scale - fraction_size - guard_size)
  proof aligning_keeps_the_result(larger, smaller, -1, truncated)
  truncated
}

// The shift stops short of losing the number. By then it's under half of the larger operand's last
// bit, and every such amount leads to the same truncated result.
inline fn aligned_to(scale: Scale, smaller: Operand) -> Int {
  require smaller.scale <= scale

  claim result == aligned(scale, smaller)

  (smaller.significand << guard_size) >> min(scale - smaller.scale, guard_size + 1)
}

pub inline fn product(a: Operand, b: Operand) -> Truncated {
  claim result.stands_for(:ratio(a.value() * b.value(), two_to(0))) by { values_multiply(a, b) }

  truncate(u64(a.significand * b.significand), a.scale + b.scale - 2 * fraction_size)
}

pub inline fn quotient(a: Operand, b: Operand) -> Truncated {
  claim result.stands_for(:ratio(a.value() * two_to(0), b.value())) by {
    quotient_is_scaled(a, b, result)
  }

  // Doubling the smaller significand puts the quotient's first one at the hidden bit.
  borrow = Int(a.significand < b.significand)
  dividend = a.significand << (fraction_size + borrow)
  Truncated {
    floor: Magnitude { scale: a.scale - b.scale - borrow, significand: dividend / b.significand },
    is_inexact: dividend % b.significand != 0,
  }
}

pub inline fn square_root(a: Operand) -> Truncated {
  claim result.stands_for(:root(a.value() * two_to(0))) by { root_is_scaled(a, result) }

  // An odd scale gives a factor of two to the significand, so that it can be halved.
  radicand = a.significand << (fraction_size + (a.scale & 1))
  root = whole_root(radicand)
  Truncated {
    floor: Magnitude { scale: a.scale >> 1, significand: root },
    is_inexact: root * root != radicand,
  }
}

// No step of the search for a root goes above this, so its square fits in an Int.
const max_guess = hidden_bit / 2 * 5

// Newton's method. Int.isqrt would do, but it uses floats.
fn whole_root(radicand: Int) -> Significand {
  require 1 << 60 <= radicand < 1 << 62

  claim result * result <= radicand < (result + 1) * (result + 1)

  // From 1 to 4, the line x / 3 + 11 / 16 is within 5% of the root of x. Three steps take that
  // to under one unit, so the loop runs once at most.
  guess = (radicand >> fraction_size) / 3 + hidden_bit / 16 * 11
  var root = newton_step(radicand, newton_step(radicand, newton_step(radicand, guess)))
  while root * root > radicand {
    invariant radicand < (root + 1) * (root + 1) and root >= hidden_bit

    root -= 1
  }

  root
}

inline fn newton_step(radicand: Int, guess: Int) -> Int {
  require 1 << 60 <= radicand < 1 << 62, hidden_bit <= guess <= max_guess

  // A step never ends below the whole root, since a mean is never below the geometric mean.
  claim radicand < (result + 1) * (result + 1)
  claim hidden_bit <= result <= max_guess

  (guess + radicand / guess) / 2
}
