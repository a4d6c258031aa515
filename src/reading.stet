// Reads a posit from decimal text. Going by way of a float would round twice, and would lose the
// numbers that are beyond a float's range.

part of posit

// A text that's neither a decimal number nor NaR.
pub data InvalidText { text: Text }

// Every positive posit is between 10^-max_order and 10^max_order, since 8^320 is 2^960.
const max_order = 320

// The whole text has to be "NaR", or a decimal number such as "4.5", "-.5", "3." or "+45E-1".
pub fn Format.from_text(self, text: Str) -> Posit fails InvalidText {
  claim fails == (text != "NaR" and numeral(text) is none)
  claim if fails InvalidText(refusal) { refusal.text == text }
  claim if succeeds { result.format == self and result.is_nar() == (text == "NaR") }
  claim if succeeds and numeral(text) is some(number) {
    if number.coefficient == 0 {
      result.is_zero()
    } else {
      result.is_rounded(number.is_negative, decimal_size(number.coefficient, number.exponent))
    }
  }

  // `big` recurses on the halves of a number, and is never given over a thousand digits.
  claim never panics except ["deep recursion"]
  claim terminates

  if text == "NaR" { return @nar() }
  proof splitting_follows_the_definition(text)
  written = decimal.split(text) else fail InvalidText { text }
  (digits, exponent) = written.significant()
  proof trimming_keeps_the_number(written)
  if digits.is_empty() { return @zero() }

  // The number is below 10^order, and at least a tenth of that.
  order = digits.size + exponent
  proof if numeral(text) is some(number) {
    zeros = exponent - written.scale()
    zeros_move_to_the_exponent(value_of_digits(digits, 10), zeros, number.exponent)
    beyond_the_range(self, digits, number.exponent + zeros)
  }

  size = if order > max_order {
    @max_positive()
  } else if order <= -max_order {
    @min_positive()
  } else {
    @round(false, magnitude.truncate_decimal(digits, order))
  }

  if written.is_negative { size.neg() } else { size }
}

pub InvalidText is Shown {
  fn text(self) -> Text { "\"{@text}\" is neither a decimal number nor NaR" }
}
