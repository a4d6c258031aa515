// Conversions to and from posits. Each rounds once, or not at all.

part of posit

// An infinity or a NaN becomes NaR.
pub fn Format.from_float(self, x: F64) -> Posit {
  match binary64.unpack(x) {
    :zero => @zero()
    :not_finite => @nar()
    :nonzero(parts) => {
      number = magnitude.truncate(parts.significand, parts.scale - binary64.fraction_size)
      @round(binary64.is_negative(x), number)
    }
  }
}

// This is always exact. NaR becomes a NaN.
pub fn Posit.to_float(self) -> F64 {
  if @is_nar() { return F64.nan() }
  if @is_zero() { return 0.0 }

  Magnitude { scale, significand } = @magnitude()
  widened = u64(significand) << (binary64.fraction_size - fraction_size)
  binary64.pack(@pattern < 0, binary64.Parts { scale, significand: widened })
}

pub Posit is Shown {
  fn text(self) -> Text {
    if @is_nar() { "NaR" } else { "{@to_float()}" }
  }
}
