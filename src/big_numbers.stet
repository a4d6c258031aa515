// Truncates the numbers that don't fit in a word: a quire's total, and a text's digits.

part of magnitude

// Returns whole * 2^exponent, or none if that's too large for a Magnitude.
pub fn truncate_big(whole: Nat, exponent: Int) -> Truncated? {
  require not whole.is_zero(), -max_magnitude_scale <= exponent <= 0

  spec exact = whole.value() * two_to(exponent)
  claim if result is some(number) {
    number.stands_for(:ratio(exact, 1))
  } else {
    exact >= two_to(max_magnitude_scale)
  }

  size = whole.bit_length()
  proof dividing_keeps_the_value(whole.value(), exponent, size)
  scale = try Scale.of(exponent + size - 1)
  widened = whole.shl(fraction_size + 1)
  significand = widened.shr(size).to_u64() else never
  Truncated {
    floor: Magnitude { scale, significand: Int(significand) },
    is_inexact: not widened.low_bits(size).is_zero(),
  }
}

// Every positive posit is between 10^-max_order and 10^max_order, since a digit is over three bits.
pub const max_order = max_posit_scale.ceil_div(3)

// Whether these are one or more digits, with no zero at either end.
pub spec fn are_significant(digits: [u8]) -> Bool {
  digits.size > 0 and are_digits(digits) and digits[0] != '0' and digits[digits.size - 1] != '0'
}

// Returns 0.digits * 10^order.
pub fn truncate_decimal(digits: Str, order: Int) -> Truncated {
  require -max_order < order <= max_order
  proved require are_significant(digits)

  spec coefficient = value_of_digits(digits, 10)
  claim result.stands_for(decimal_size(coefficient, order - digits.size))

  // This many binary places reach the significand's last bit, since a digit is under four bits. A
  // multiple of 2^-places has no more decimal places than that, so any later digits only make the
  // number inexact.
  places = fraction_size + 4 * max(1 - order, 0)
  count = order + places
  kept = digits[..min(count, digits.size)]
  padding = Nat.from_u64(10).pow(count - kept.size)
  scaled = (Nat.parse_decimal(kept) else never).mul(padding)

  // Dividing by 5^places turns units of 10^-places into units of 2^-places.
  division = scaled.long_div_rem(Nat.from_u64(5).pow(places)) else never
  has_rest = kept.size < digits.size or not division.remainder.is_zero()
  spec numerator = coefficient * pow10(order - digits.size)
  spec denominator = pow10(digits.size - order)
  proof {
    first_digits_are_the_floor(digits, order, places)
    fives_divide_out(numerator, denominator, places, scaled.value(), kept.size < digits.size)
    quotient_has_room(scaled.value(), order, places)
  }

  number = truncate_big(division.quotient, -places) else never
  proof rest_is_sticky(numerator, denominator, places, division.quotient.value(), has_rest, number)
  Truncated { ..number, is_inexact: number.is_inexact or has_rest }
}
