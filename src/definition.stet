// What a posit's bits mean, from the Posit Standard. The claims are written in these terms, which
// use none of the package's code and are never compiled.
//
// A word is a positive posit's bits after the sign, padded with zeros. Numbers are counted in units
// of 2^-2030, which makes every posit and every float a whole number.

part proofs/order

import big

// These two limits are the definition's own. Don't derive them from src/magnitude.stet's, or one
// slip would change both the code and what it's checked against.
pub const unit_exponent = -2030

// The lowest rank whose value, with its 30 bits of fraction, is a whole number of units.
pub const min_rank = (unit_exponent + 30) << 30

pub spec fn word_of(width: Int, pattern: Int) -> u32 {
  require 2 <= width <= 33, 0 < pattern < 1 << (width - 1)

  u32(pattern * (1 << (33 - width)))
}

// How many equal bits the word begins with.
pub spec fn run(word: u32) -> Int {
  (if word >= 1 << 31 { ~word } else { word }).leading_zeros()
}

pub spec fn regime(word: u32) -> Int {
  if word >= 1 << 31 { run(word) - 1 } else { -run(word) }
}

// The 30 bits after the one that ends the run: the exponent, and then the fraction.
pub spec fn tail(word: u32) -> u32 { u32.wrap(u64(word) <<% (run(word) + 1)) >> 2 }

pub spec fn position(word: u32) -> Int {
  opaque

  claim -32 << 30 <= result <= 31 << 30 by bits

  regime(word) * (1 << 30) + tail(word)
}

// Moving the exponent's bits out of the tail leaves the fraction in the low 30 bits, and above them
// the scale, which is regime * 2^exponent_size + exponent.
pub spec fn rank(exponent_size: Int, word: u32) -> Int {
  require 0 <= exponent_size <= 5

  claim -1024 << 30 <= result <= 1024 << 30 by { cases exponent_size }

  position(word) * (1 << exponent_size)
}

// This is (1 + fraction) * 2^scale.
pub spec fn value_at(rank: Int) -> Int {
  opaque

  require rank >= min_rank

  claim result > 0

  ((1 << 30) + rank.floor_mod(1 << 30)) * two_to(rank.floor_div(1 << 30) - 30)
}

pub spec fn two_to(exponent: Int) -> Int {
  require exponent >= unit_exponent

  claim result > 0

  1 << (exponent - unit_exponent)
}

pub spec fn value(width: Int, exponent_size: Int, pattern: Int) -> Int {
  require 2 <= width <= 33, 0 <= exponent_size <= 5, 0 < pattern < 1 << (width - 1)

  value_at(rank(exponent_size, word_of(width, pattern)))
}

// The value of a finite F64, from IEEE 754.
pub spec fn float_value(x: F64) -> Int {
  field = Int(x.bits() >> 52) % 2048
  fraction = Int(x.bits() % (1 << 52))
  size = if field == 0 {
    fraction * two_to(-1074)
  } else {
    ((1 << 52) + fraction) * two_to(field - 1075)
  }

  if x.bits() >= 1 << 63 { -size } else { size }
}

pub spec fn are_digits(text: [u8]) -> Bool {
  every byte in text { '0' <= byte <= '9' }
}

// The number coefficient * 10^exponent, with a sign.
pub spec data Numeral { is_negative: Bool, coefficient: Int, exponent: Int }

pub const exponent_marks = ascii_set("eE")

// The decimal number that a text spells, as README.md describes it, or none if it isn't one.
pub spec fn numeral(text: [u8]) -> Numeral? {
  is_negative = text.starts_with("-")
  unsigned = text[Int(is_negative or text.starts_with("+"))..]
  end = unsigned.find_in(exponent_marks) else unsigned.size
  (whole, after_point) = unsigned[..end].cut('.')
  fraction = after_point else []
  digits = whole + fraction
  if digits.size == 0 or not are_digits(digits) { return none }

  power = if end == unsigned.size { 0 } else { try parsed_int(unsigned[end + 1..]) }
  Numeral { is_negative, coefficient: value_of_digits(digits, 10), exponent: power - fraction.size }
}

// This is coefficient * 10^exponent, since pow10 of a negative number is one.
pub spec fn decimal_size(coefficient: Int, exponent: Int) -> Exact {
  :ratio(coefficient * pow10(exponent) * two_to(0), pow10(-exponent))
}

// An exact positive number: a ratio of whole numbers, or the square root of one.
pub spec type Exact = ratio(Int, Int) | root(Int)

// This has the sign of the number minus `other`.
pub spec fn Exact.versus(self, other: Int) -> Int {
  match self {
    :ratio(numerator, denominator) => numerator - other * denominator
    :root(square) => square - other * other
  }
}

pub spec fn Exact.is_positive(self) -> Bool {
  match self {
    :ratio(numerator, denominator) => numerator > 0 and denominator > 0
    :root(square) => square > 0
  }
}

// The standard's rounding. A pattern's boundaries are the posits beside it in the format that's one
// bit wider, and they belong to it if it's even. The first pattern has no lower boundary, and the
// last has no upper one.
pub spec fn Exact.rounds_to(self, width: Int, exponent_size: Int, pattern: Int) -> Bool {
  require 2 <= width <= 32, 0 <= exponent_size <= 5

  largest = (1 << (width - 1)) - 1
  if not @is_positive() or pattern < 1 or pattern > largest { return false }

  lower = @versus(value(width + 1, exponent_size, 2 * pattern - 1))
  upper = @versus(value(width + 1, exponent_size, 2 * pattern + 1))
  is_even = pattern % 2 == 0
  (pattern == 1 or lower > 0 or (lower == 0 and is_even))
    and (pattern == largest or upper < 0 or (upper == 0 and is_even))
}
