// Prints a posit, and says why `from_text` reads that back as the same posit.

part of posit

// Reading back depends on these digits. It takes a text that's within one part in 2^32 of the
// posit, and a float prints to within one part in 2^53. That it does is only tested.
pub Posit is Shown {
  fn text(self) -> Text {
    if @is_nar() { "NaR" } else { "{@to_float()}" }
  }
}

// Whether a text is this posit's value to within one part in 2^32. This is only for claims.
pub spec fn Posit.is_close_to(self, text: [u8]) -> Bool {
  if @is_nar() { return text == "NaR" }
  number = numeral(text) else return false
  if @is_zero() { return number.coefficient == 0 }

  written = decimal_size(number.coefficient, number.exponent)
  size = @value().abs()
  margin = size / (1 << 32)
  number.is_negative == (@pattern < 0)
    and written.versus(size - margin) >= 0
    and written.versus(size + margin) <= 0
}

pub proof fn close_text_reads_back(x: Posit, text: Str) {
  require x.is_close_to(text), text.size <= Size.max_items()

  claim x.format.from_text(text) == x

  if x.is_nar() or x.is_zero() { return }
  number = numeral(text) else return
  written = decimal_size(number.coefficient, number.exponent)
  magnitude.close_is_between_neighbors(x.magnitude(), written)
  between_neighbors_rounds_back(x, x.format.from_text(text), written)
}
