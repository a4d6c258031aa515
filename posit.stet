// Posit numbers of 2 to 32 bits, which are most precise near one and trade precision for range
// away from it.
//
// After its sign bit, a posit has a run of equal bits called the regime, which sets its scale. The
// bits that are left hold an exponent and then a fraction. A negative posit is the two's complement
// of the positive one.

pub module

must not panic

part src/encoding, src/conversions, src/reading, src/printing, src/arithmetic, src/quire, src/sums
part src/target, src/request, src/measuring, src/recommending, src/report
part src/proofs/encoding, src/proofs/reading, src/proofs/printing
part src/proofs/quire, src/proofs/sums, src/proofs/ranking

import big { Integer }
import decimal
import unicode
import ./src/binary64
import ./src/definition { are_digits, decimal_size, float_value, two_to }
import ./src/distance
import ./src/escaping
import ./src/magnitude {
  Magnitude, Truncated, are_significant, fraction_size, hidden_bit, max_magnitude_scale, max_order,
  max_posit_scale,
}

// An exact answer, before it is rounded. This is only for claims.
pub type Exact = definition.Exact

pub type Width = u8 where 2 <= it <= 32

// With a sixth exponent bit, the largest posits would be beyond the range of an F64.
pub type ExponentSize = u8 where it <= 5

pub data Format { width: Width, exponent_size: ExponentSize }

// The formats that the Posit Standard (2022) names.
pub const posit8: Format = Format { width: 8, exponent_size: 2 }
pub const posit16: Format = Format { width: 16, exponent_size: 2 }
pub const posit32: Format = Format { width: 32, exponent_size: 2 }

pub data UnsupportedFormat { width: Int, exponent_size: Int }

// The pattern is the posit's bits, read as a signed integer of the format's width. The lowest
// pattern is the invalid value, NaR ("not a real").
pub type Posit { pub readonly format: Format, pub readonly pattern: i32 }
  where format.nar_pattern() <= pattern <= format.max_pattern()

// It isn't Ordered, since `<` would compare two formats and not two numbers if they differed.
Posit is Equal

pub fn Format.new(width: Int, exponent_size: Int = 2) -> Format fails UnsupportedFormat {
  claim succeeds == (2 <= width <= 32 and 0 <= exponent_size <= 5)
  claim if succeeds {
    result.width == width and result.exponent_size == exponent_size
  }

  claim if fails UnsupportedFormat(refused) {
    refused.width == width and refused.exponent_size == exponent_size
  }

  unsupported = UnsupportedFormat { width, exponent_size }
  Format {
    width: Width.of(width) else fail unsupported,
    exponent_size: ExponentSize.of(exponent_size) else fail unsupported,
  }
}

fn Format.max_pattern(self) -> Int { (1 << (Int(@width) - 1)) - 1 }
fn Format.nar_pattern(self) -> Int { -@max_pattern() - 1 }

// The largest posit is 2^max_scale, and the smallest is 2^-max_scale.
fn Format.max_scale(self) -> Int {
  claim 0 <= result <= max_posit_scale

  (Int(@width) - 2) << Int(@exponent_size)
}

fn Format.with_pattern(self, pattern: Int) -> Posit {
  require @nar_pattern() <= pattern <= @max_pattern()

  Posit { format: self, pattern: i32(pattern) }
}

pub fn Format.zero(self) -> Posit {
  claim result.format == self and result.value() == 0

  @with_pattern(0)
}

pub fn Format.one(self) -> Posit {
  claim result.format == self and result.value() == two_to(0)

  @with_pattern(1 << (Int(@width) - 2))
}

pub fn Format.nar(self) -> Posit {
  claim result.format == self and result.is_nar()

  @with_pattern(@nar_pattern())
}

pub fn Format.min_positive(self) -> Posit {
  claim result.format == self and result.value() > 0
  claim every other: Posit {
    if other.format == self and @zero().less(other) { not other.less(result) }
  }

  @with_pattern(1)
}

pub fn Format.max_positive(self) -> Posit {
  claim result.format == self
  claim every other: Posit {
    if other.format == self { not result.less(other) }
  }

  @with_pattern(@max_pattern())
}

// Reads a posit from the low bits of a word. Returns none if any higher bit is set.
pub fn Format.from_bits(self, bits: u32) -> Posit? {
  claim (result is none) == (bits >= 1 << Int(@width))
  claim if result is some(x) { x.format == self and x.bits() == bits }

  count = 1 << Int(@width)
  if bits >= count { return none }
  @with_pattern(if bits > @max_pattern() { Int(bits) - count } else { Int(bits) })
}

// Returns the posit in the low bits of a word, for storing.
pub fn Posit.bits(self) -> u32 {
  // The other claims are about the pattern, which is these bits read as a signed integer.
  spec count = 1 << Int(@format.width)
  claim result < count
  claim @pattern == if result < count / 2 { Int(result) } else { result - count }

  u32(Int(@pattern) & ((1 << Int(@format.width)) - 1))
}

pub fn Posit.is_nar(self) -> Bool {
  claim result == (@bits() == 1 << (@format.width - 1))

  @pattern == @format.nar_pattern()
}

pub fn Posit.is_zero(self) -> Bool { @pattern == 0 }

// The number that a posit stands for, in units of 2^-2030. This is only for claims.
pub spec fn Posit.value(self) -> Int {
  require not @is_nar()

  if @pattern == 0 { return 0 }
  positive = definition.value(@format.width, @format.exponent_size, Int(@pattern).abs())
  if @pattern < 0 { -positive } else { positive }
}

// Whether this is what a number of that sign and size rounds to. This is only for claims.
pub spec fn Posit.is_rounded(self, is_negative: Bool, size: Exact) -> Bool {
  (@pattern < 0) == is_negative
    and size.rounds_to(@format.width, @format.exponent_size, Int(@pattern).abs())
}

// Whether this is what numerator / denominator units round to. This is only for claims.
pub spec fn Posit.is_rounded_ratio(self, numerator: Int, denominator: Int) -> Bool {
  if numerator == 0 { return @is_zero() }
  @is_rounded((numerator < 0) != (denominator < 0), :ratio(numerator.abs(), denominator.abs()))
}

// So two ways of reaching one exact total give the same posit.
pub proof fn rounding_is_unique(a: Posit, b: Posit, total: Int) {
  require a.format == b.format, a.is_rounded_ratio(total, 1), b.is_rounded_ratio(total, 1)

  claim a == b

  low = min(Int(a.pattern).abs(), Int(b.pattern).abs())
  high = max(Int(a.pattern).abs(), Int(b.pattern).abs())
  if 0 < low and low + 1 < high {
    definition.values_rise(a.format.width + 1, a.format.exponent_size, 2 * low + 1, 2 * high - 1)
  }
}

pub proof fn patterns_order_the_numbers(a: Posit, b: Posit) {
  require a.format == b.format, not a.is_nar(), not b.is_nar()

  claim (a.pattern < b.pattern) == (a.value() < b.value())

  low = min(Int(a.pattern).abs(), Int(b.pattern).abs())
  high = max(Int(a.pattern).abs(), Int(b.pattern).abs())
  if 0 < low < high {
    definition.values_rise(a.format.width, a.format.exponent_size, low, high)
  }
}

// NaR is less than every number, as the standard has it.
pub fn Posit.less(self, other: Posit) -> Bool {
  require @format == other.format

  claim if @is_nar() or other.is_nar() { result == not other.is_nar() }
  claim if not @is_nar() and not other.is_nar() { result == (@value() < other.value()) } by {
    patterns_order_the_numbers(self, other)
  }

  @pattern < other.pattern
}

pub fn Posit.neg(self) -> Posit {
  claim result.format == @format and result.is_nar() == @is_nar()
  claim if not @is_nar() { result.value() == -@value() }

  if @is_nar() { self } else { @format.with_pattern(-Int(@pattern)) }
}

pub fn Posit.abs(self) -> Posit {
  claim result.format == @format and result.is_nar() == @is_nar()
  claim if not @is_nar() { result.value() == @value().abs() }

  if @pattern < 0 { @neg() } else { self }
}

pub Format is Shown {
  fn text(self) -> Text { "posit<{@width},{@exponent_size}>" }
}

pub UnsupportedFormat is Shown {
  fn text(self) -> Text {
    "a posit has 2 to 32 bits and an exponent of 0 to 5, not {@width} and {@exponent_size}"
  }
}
