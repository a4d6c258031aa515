// Reads a posit from decimal text. Going by way of a float would round twice, and would lose the
// numbers that are beyond a float's range.

part of posit

// A text that's neither a decimal number nor NaR.
pub data InvalidText { text: Text }

// A sign, a coefficient and a power of ten. This is only for claims.
pub type Numeral = definition.Numeral

// The decimal number that a text spells, if it's one. This is only for claims.
pub spec fn numeral(text: [u8]) -> Numeral? { definition.numeral(text) }

// The whole text has to be "NaR", or a decimal number such as "4.5", "-.5", "3." or "+45E-1".
pub fn Format.from_text(self, text: Str) -> Posit fails InvalidText {
  claim fails == (text != "NaR" and numeral(text) is none)
  claim if fails InvalidText(refusal) { refusal.text == text }
  claim if succeeds { result.format == self and result.is_nar() == (text == "NaR") }
  claim if succeeds and numeral(text) is some(number) {
    if number.coefficient == 0 {
      result.is_zero()
    } else {
      result.is_rounded(number.is_negative, decimal_size(number.coefficient, number.exponent))
    }
  }

  // `big` recurses on the halves of a number, and is never given over a thousand digits.
  claim never panics except ["deep recursion"]
  claim terminates

  if text == "NaR" { return @nar() }
  proof splitting_follows_the_definition(text)
  written = decimal.split(text) else fail InvalidText { text }
  (digits, exponent) = written.significant()
  proof trimming_keeps_the_number(written)
  if digits.is_empty() { return @zero() }

  // The number is below 10^order, and at least a tenth of that.
  order = digits.size + exponent
  proof if numeral(text) is some(number) {
    zeros = exponent - written.scale()
    zeros_move_to_the_exponent(value_of_digits(digits, 10), zeros, number.exponent)
    beyond_the_range(self, digits, number.exponent + zeros)
  }

  size = if order > max_order {
    @max_positive()
  } else if order <= -max_order {
    @min_positive()
  } else {
    @round(false, magnitude.truncate_decimal(digits, order))
  }

  if written.is_negative { size.neg() } else { size }
}

pub InvalidText is Shown {
  fn text(self) -> Text {
    // No character is hidden, or acts on a terminal.
    claim escaping.is_printable(result)

    // The refused text can be recovered from between the quotes.
    spec ending = "\" is neither a decimal number nor NaR"
    claim result.starts_with("\"") and result[1..].ends_with(ending)
    claim escaping.unescaped(result.bytes[1..result.size - ending.size]) == utf8_chars(@text)

    claim never panics
    claim terminates

    "\"{escaping.escaped(@text)}\" is neither a decimal number nor NaR"
  }
}
