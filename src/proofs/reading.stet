// Why the parts that Stet's `decimal` finds in a text round as the number that the text spells.

part of posit

proof fn splitting_follows_the_definition(text: Str) {
  require text.size <= Size.max_items()

  claim (decimal.split(text) is none) == (numeral(text) is none)
  claim if decimal.split(text) is some(written) and numeral(text) is some(number) {
    written.is_negative == number.is_negative
      and are_digits(written.whole.bytes + written.fraction.bytes)
      and value_of_digits(written.whole.bytes + written.fraction.bytes, 10) == number.coefficient
  }

  // No text has enough digits to bring a number with a clamped exponent back into range.
  claim if decimal.split(text) is some(written) and numeral(text) is some(number) {
    written.exponent == max(-1 << 56, min(number.exponent + written.fraction.size, 1 << 56))
  }

  start = Int(text.starts_with("-") or text.starts_with("+"))
  unsigned = text.bytes[start..]
  size = unsigned.find_in(definition.exponent_marks) else unsigned.size
  (whole, after_point) = unsigned[..size].cut('.')
  fraction = after_point else []
  end = start + size
  if numeral(text) is none {
    splitting_refuses_the_rest(text)
    return
  }

  splitting_finds_the_parts(text, start + whole.size, end - fraction.size, end)
}

proof fn splitting_refuses_the_rest(text: Str) {
  require text.size <= Size.max_items()

  claim if decimal.split(text) is not none { numeral(text) is not none }
}

// The whole part ends at `point`, and the fraction runs from `after_point` to `end`.
proof fn splitting_finds_the_parts(text: Str, point: Int, after_point: Int, end: Int) {
  spec start = Int(text.starts_with("-") or text.starts_with("+"))

  require start <= point <= after_point <= end <= text.size <= Size.max_items()

  spec whole = text.bytes[start..point]
  spec fraction = text.bytes[after_point..end]
  spec power = if end == text.size { some(0) } else { parsed_int(text.bytes[end + 1..]) }

  require are_digits(whole), are_digits(fraction), whole.size + fraction.size > 0
  require point == end or (text[point] == '.' and after_point == point + 1)
  require end == text.size or text[end] == 'e' or text[end] == 'E'
  require power is not none

  claim decimal.split(text) is some(written)
    and written.is_negative == text.starts_with("-")
    and written.whole == whole
    and written.fraction == fraction
    and written.exponent == max(-1 << 56, min(power else 0, 1 << 56))

  prove every at in start..point { '0' <= text[at] <= '9' } by {
    prove text[at] == whole[at - start]
  }

  prove every at in after_point..end { '0' <= text[at] <= '9' } by {
    prove text[at] == fraction[at - after_point]
  }
}

proof fn trimming_keeps_the_number(written: decimal.Written) {
  spec all = written.whole.bytes + written.fraction.bytes

  require are_digits(all)

  spec digits = written.significant().0
  spec zeros = written.significant().1 - written.scale()

  claim digits.is_empty() == (value_of_digits(all, 10) == 0)
  claim if not digits.is_empty() {
    are_significant(digits)
      and 0 <= zeros <= all.size
      and value_of_digits(all, 10) == value_of_digits(digits, 10) * pow10(zeros)
  }

  if digits.is_empty() { return }

  end = all.size - zeros
  start = end - digits.size
  magnitude.digits_split(all, end)
  magnitude.digits_split(all[..end], start)
  zeros_are_zero(all[..start])
  zeros_are_zero(all[end..])
}

proof fn zeros_are_zero(digits: [u8]) {
  require every digit in digits { digit == '0' }

  claim value_of_digits(digits, 10) == 0
}

proof fn zeros_move_to_the_exponent(coefficient: Int, zeros: Int, exponent: Int) {
  require coefficient > 0, zeros >= 0

  spec long = decimal_size(coefficient * pow10(zeros), exponent)
  spec short = decimal_size(coefficient, exponent + zeros)

  claim every x: Posit { x.is_rounded(false, long) == x.is_rounded(false, short) }

  if exponent >= 0 {
    pow10_of_sum(exponent, zeros)
  } else if exponent + zeros >= 0 {
    pow10_of_sum(exponent + zeros, -exponent)
    common_factor_cancels(coefficient * pow10(exponent + zeros) * two_to(0), 1, pow10(-exponent))
  } else {
    pow10_of_sum(-exponent - zeros, zeros)
    common_factor_cancels(coefficient * two_to(0), pow10(-exponent - zeros), pow10(zeros))
  }
}

proof fn common_factor_cancels(numerator: Int, denominator: Int, factor: Int) {
  require numerator > 0, denominator > 0, factor > 0

  claim every x: Posit {
    x.is_rounded(false, :ratio(numerator * factor, denominator * factor))
      == x.is_rounded(false, :ratio(numerator, denominator))
  }
}

proof fn beyond_the_range(format: Format, digits: [u8], exponent: Int) {
  require are_significant(digits)

  spec size = decimal_size(value_of_digits(digits, 10), exponent)
  spec order = digits.size + exponent

  claim if order > max_order { format.max_positive().is_rounded(false, size) }
  claim if order <= -max_order { format.min_positive().is_rounded(false, size) }

  numerator = value_of_digits(digits, 10) * pow10(exponent)
  magnitude.digits_bound_the_value(digits)
  far_ratios_round_to_the_ends(format, numerator, pow10(-exponent), max_order)
  if order > max_order {
    pow10_of_sum(digits.size - 1, max(exponent, 0))
    pow10_of_sum(max_order, max(-exponent, 0))
    pow10_grows(max_order + max(-exponent, 0), digits.size - 1 + max(exponent, 0))
  } else if order <= -max_order {
    pow10_of_sum(digits.size, max_order)
    pow10_grows(digits.size + max_order, -exponent)
  }
}

proof fn far_ratios_round_to_the_ends(
  format: Format,
  numerator: Int,
  denominator: Int,
  order: Int,
) {
  require numerator > 0, denominator > 0, order >= max_order

  spec size = Exact.ratio(numerator * two_to(0), denominator)
  spec far = pow10(order)

  claim if numerator >= far * denominator { format.max_positive().is_rounded(false, size) }
  claim if numerator * far <= denominator { format.min_positive().is_rounded(false, size) }

  magnitude.powers_of_ten(order)
  big.power_of_two_is_monotonic(max_posit_scale, 3 * order)
  definition.two_to_scales(0, max_posit_scale)
  definition.two_to_scales(-max_posit_scale, max_posit_scale)
  boundaries_are_in_range(format)
  if numerator >= far * denominator { prove size.versus(two_to(max_posit_scale)) >= 0 }
  if numerator * far <= denominator { prove size.versus(two_to(-max_posit_scale)) <= 0 }
}

// A format of two bits has one positive posit, and so no boundary.
proof fn boundaries_are_in_range(format: Format) {
  spec highest = 2 * format.max_pattern() - 1

  claim if format.width > 2 {
    definition.value_at(format.boundary_rank(3)) > two_to(-max_posit_scale)
      and definition.value_at(format.boundary_rank(highest)) < two_to(max_posit_scale)
  }

  if format.width == 2 { return }
  prove format.boundary_rank(3) > -max_posit_scale << 30
  prove format.boundary_rank(highest) < max_posit_scale << 30
  definition.values_rise_with_ranks(-max_posit_scale << 30, format.boundary_rank(3))
  definition.values_rise_with_ranks(format.boundary_rank(highest), max_posit_scale << 30)
}
