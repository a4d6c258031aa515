// Why a decimal number's first digits, and whether there are more, are enough to truncate it.

part of magnitude

// The ratio rounds down to `floor`, and `has_rest` says whether that loses anything.
spec fn is_floor(numerator: Int, denominator: Int, floor: Int, has_rest: Bool) -> Bool {
  rest = numerator - floor * denominator
  0 <= rest < denominator and has_rest == (rest > 0)
}

pub proof fn digits_split(digits: [u8], at: Int) {
  require 0 <= at <= digits.size

  claim value_of_digits(digits, 10)
    == value_of_digits(digits[..at], 10) * pow10(digits.size - at)
      + value_of_digits(digits[at..], 10)

  if at < digits.size { digits_split(digits[..digits.size - 1], at) }
}

pub proof fn digits_bound_the_value(digits: [u8]) {
  require are_digits(digits)

  claim value_of_digits(digits, 10) < pow10(digits.size)
  claim if digits.size > 0 and digits[0] != '0' {
    value_of_digits(digits, 10) >= pow10(digits.size - 1)
  }

  if digits.size > 0 { digits_bound_the_value(digits[..digits.size - 1]) }
}

pub proof fn powers_of_ten(count: Int) {
  require count >= 0

  claim pow10(count) == big.power(10, count)
  claim pow10(count) == big.power(2, count) * big.power(5, count)
  claim big.power(2, 3 * count) <= pow10(count) <= big.power(2, 4 * count)

  if count > 0 { powers_of_ten(count - 1) }
}

proof fn first_digits_are_the_floor(digits: [u8], order: Int, places: Int) {
  spec count = order + places

  require are_significant(digits), places >= 0, count > 0

  spec kept = min(count, digits.size)
  spec scaled = value_of_digits(digits[..kept], 10) * big.power(10, count - kept)
  spec numerator = value_of_digits(digits, 10) * pow10(order - digits.size)

  claim pow10(count - 1) <= scaled < pow10(count)
  claim is_floor(numerator * pow10(places), pow10(digits.size - order), scaled, kept < digits.size)

  powers_of_ten(count - kept)
  digits_bound_the_value(digits[..kept])
  pow10_of_sum(kept - 1, count - kept)
  pow10_of_sum(kept, count - kept)
  if kept < digits.size {
    digits_split(digits, kept)
    digits_bound_the_value(digits[kept..])
    prove value_of_digits(digits[kept..], 10) > 0
    pow10_of_sum(digits.size - kept, places)
  } else if order >= digits.size {
    pow10_of_sum(order - digits.size, places)
  } else {
    pow10_of_sum(count - kept, digits.size - order)
  }
}

proof fn fives_divide_out(
  numerator: Int,
  denominator: Int,
  places: Int,
  scaled: Int,
  is_cut: Bool,
) {
  require places >= 0, scaled >= 0, is_floor(numerator * pow10(places), denominator, scaled, is_cut)

  spec fives = big.power(5, places)
  spec widened = numerator * big.power(2, places)

  claim is_floor(widened, denominator, scaled / fives, is_cut or scaled % fives > 0)

  powers_of_ten(places)

  // What's lost is the remainder and the digits that were cut, which come to less than one unit.
  cut = numerator * pow10(places) - scaled * denominator
  prove (widened - scaled / fives * denominator) * fives == scaled % fives * denominator + cut
  prove 0 <= scaled % fives * denominator + cut < denominator * fives
}

proof fn quotient_has_room(scaled: Int, order: Int, places: Int) {
  require -max_order < order <= max_order, places == fraction_size + 4 * max(1 - order, 0)
  require pow10(order + places - 1) <= scaled < pow10(order + places)

  spec whole = scaled / big.power(5, places)

  claim whole >= hidden_bit and whole * two_to(-places) < two_to(max_magnitude_scale)

  zeros = max(1 - order, 0)
  fives = big.power(5, places)
  powers_of_ten(places)
  powers_of_ten(zeros)
  pow10_grows(places - zeros, order + places - 1)
  pow10_of_sum(places - zeros, zeros)
  big.exponents_add(2, fraction_size, 4 * zeros)
  big.power_of_two_is_shift(fraction_size)
  prove scaled * big.power(2, 4 * zeros) >= pow10(places)
  prove scaled >= hidden_bit * fives

  pow10_grows(order + places, max_order + places)
  pow10_of_sum(max_order, places)
  prove whole < pow10(max_order) * big.power(2, places)
  definition.two_to_scales(-places, places)
  prove whole * two_to(-places) < pow10(max_order) * two_to(0)
}

// What was lost below the whole number's last bit is also below the significand's.
proof fn rest_is_sticky(
  numerator: Int,
  denominator: Int,
  places: Int,
  whole: Int,
  has_rest: Bool,
  number: Truncated,
) {
  require 0 <= places <= max_magnitude_scale, whole >= hidden_bit
  require is_floor(numerator * big.power(2, places), denominator, whole, has_rest)
  require number.stands_for(:ratio(whole * two_to(-places), 1))

  claim Truncated { ..number, is_inexact: number.is_inexact or has_rest }.stands_for(
    :ratio(numerator * two_to(0), denominator)
  )

  Magnitude { scale, significand } = number.floor
  unit = two_to(-places)
  definition.two_to_splits(-places, scale - fraction_size)
  step = 1 << (scale - fraction_size + places)
  over = whole - significand * step
  prove 0 <= over < step and number.is_inexact == (over > 0)

  definition.two_to_scales(-places, places)
  rest = numerator * big.power(2, places) - whole * denominator
  lost = over * denominator + rest
  prove 0 <= lost < step * denominator
  prove numerator * two_to(0) - number.floor.value() * denominator == lost * unit
  prove lost * unit < two_to(scale - fraction_size) * denominator
}
