// Reads a posit from decimal text. Going by way of a float would round twice, and would lose the
// numbers that are beyond a float's range.

part of posit

// A text that's neither a decimal number nor NaR.
pub data InvalidText { text: Text }

// Every positive posit is between 10^-max_order and 10^max_order, since 8^320 is 2^960.
const max_order = 320

// The whole text has to be "NaR", or a decimal number such as "4.5", "-.5", "3." or "+45E-1".
pub fn Format.from_text(self, text: Str) -> Posit fails InvalidText {
  if text == "NaR" { return @nar() }
  written = decimal.split(text) else fail InvalidText { text }
  (digits, exponent) = written.significant()
  if digits.is_empty() { return @zero() }
  positive = @round_decimal(digits, exponent)
  if written.is_negative { positive.neg() } else { positive }
}

// Rounds digits * 10^exponent. The digits have no zero at either end.
fn Format.round_decimal(self, digits: Str, exponent: Int) -> Posit {
  // The number is below 10^order, and at least a tenth of that.
  order = digits.size + exponent
  if order > max_order { return @max_positive() }
  if order <= -max_order { return @min_positive() }
  @round(false, magnitude.truncate_decimal(digits, order))
}

pub InvalidText is Shown {
  fn text(self) -> Text { "\"{@text}\" is neither a decimal number nor NaR" }
}
