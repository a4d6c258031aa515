// Conversions to and from posits. Each rounds once, or not at all.

part of posit

// Zero and NaR stay as they are.
pub fn Posit.convert(self, format: Format) -> Posit {
  claim result.format == format
  claim result.is_nar() == @is_nar() and result.is_zero() == @is_zero()
  claim if not @is_nar() { result.is_rounded_ratio(@value(), 1) }
  claim never panics

  if @is_nar() { return format.nar() }
  if @is_zero() { return format.zero() }
  format.round(@pattern < 0, Truncated { floor: @magnitude(), is_inexact: false })
}

pub fn Format.from_int(self, n: Int) -> Posit {
  claim result.format == self
  claim not result.is_nar() and result.is_zero() == (n == 0)
  claim result.is_rounded_ratio(n * two_to(0), 1)
  claim never panics

  if n == 0 { return @zero() }
  @round(n < 0, magnitude.truncate(u64(i128(n).abs()), 0))
}

// An infinity or a NaN becomes NaR.
pub fn Format.from_float(self, x: F64) -> Posit {
  claim result.format == self
  claim result.is_nar() == not x.is_finite()
  claim result.is_zero() == (x == 0.0)
  claim if x.is_finite() { result.is_rounded_ratio(float_value(x), 1) }
  claim never panics

  match binary64.unpack(x) {
    :zero => @zero()
    :not_finite => @nar()
    :nonzero(parts) => {
      number = magnitude.truncate(parts.significand, parts.scale - binary64.fraction_size)
      @round(binary64.is_negative(x), number)
    }
  }
}

// This is always exact. NaR becomes a NaN.
pub fn Posit.to_float(self) -> F64 {
  claim if @is_nar() {
    result.is_nan()
  } else {
    result.is_finite() and float_value(result) == @value()
  }

  claim never panics

  if @is_nar() { return F64.nan() }
  if @is_zero() { return 0.0 }
  binary64.pack(@pattern < 0, @float_parts())
}

inline fn Posit.float_parts(self) -> binary64.Parts {
  require not @is_zero(), not @is_nar()

  claim result.value() == @value().abs()

  Magnitude { scale, significand } = @magnitude()
  widened = u64(significand) << (binary64.fraction_size - fraction_size)
  binary64.Parts { scale, significand: widened }
}
