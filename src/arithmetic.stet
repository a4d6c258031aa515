// Arithmetic on posits of one format. Each result is the exact answer, rounded once, and is NaR
// if any operand is.

part of posit

pub fn Posit.add(self, other: Posit) -> Posit {
  require @format == other.format

  claim result.format == @format
  claim result.is_nar() == (@is_nar() or other.is_nar())
  claim if not result.is_nar() { result.is_zero() == (self == other.neg()) }
  claim if not result.is_nar() { result.is_rounded_ratio(@value() + other.value(), 1) }
  claim never panics

  // Adding zero needs no rounding.
  proof rounds_to_itself(if @is_zero() { other } else { self })

  if @is_nar() or other.is_zero() { return self }
  if other.is_nar() or @is_zero() { return other }
  if @pattern == -other.pattern { return @format.zero() }

  // Patterns are ordered as their numbers are, so they show which operand decides the sign.
  (left, right) = (Int(@pattern), Int(other.pattern))
  larger = @format.decode(max(left.abs(), right.abs()))
  smaller = @format.decode(min(left.abs(), right.abs()))
  proof if left.abs() != right.abs() {
    definition.ranks_rise(
      @format.width,
      @format.exponent_size,
      min(left.abs(), right.abs()),
      max(left.abs(), right.abs()),
    )
  }

  exact = if signs_differ(self, other) {
    magnitude.difference(larger, smaller)
  } else {
    magnitude.sum(larger, smaller)
  }

  @format.round(left + right < 0, exact)
}

pub fn Posit.sub(self, other: Posit) -> Posit {
  require @format == other.format

  claim result.format == @format
  claim result.is_nar() == (@is_nar() or other.is_nar())
  claim if not result.is_nar() { result.is_zero() == (self == other) }
  claim if not result.is_nar() { result.is_rounded_ratio(@value() - other.value(), 1) }
  claim never panics

  @add(other.neg())
}

pub fn Posit.mul(self, other: Posit) -> Posit {
  require @format == other.format

  claim result.format == @format
  claim result.is_nar() == (@is_nar() or other.is_nar())
  claim if not result.is_nar() { result.is_zero() == (@is_zero() or other.is_zero()) }
  claim if not result.is_nar() { result.is_rounded_ratio(@value() * other.value(), two_to(0)) }
  claim never panics

  if @is_nar() or other.is_nar() { return @format.nar() }
  if @is_zero() or other.is_zero() { return @format.zero() }
  @format.round(signs_differ(self, other), magnitude.product(@magnitude(), other.magnitude()))
}

// Dividing by zero gives NaR.
pub fn Posit.div(self, other: Posit) -> Posit {
  require @format == other.format

  claim result.format == @format
  claim result.is_nar() == (@is_nar() or other.is_nar() or other.is_zero())
  claim if not result.is_nar() { result.is_zero() == @is_zero() }
  claim if not result.is_nar() { result.is_rounded_ratio(@value() * two_to(0), other.value()) }
  claim never panics

  if @is_nar() or other.is_nar() or other.is_zero() { return @format.nar() }
  if @is_zero() { return self }
  @format.round(signs_differ(self, other), magnitude.quotient(@magnitude(), other.magnitude()))
}

// The root of a negative number is NaR.
pub fn Posit.sqrt(self) -> Posit {
  claim result.format == @format
  claim result.is_nar() == (@pattern < 0)
  claim result.is_zero() == @is_zero()
  claim if @pattern > 0 { result.is_rounded(false, :root(@value() * two_to(0))) }
  claim never panics
  claim terminates

  if @pattern < 0 { return @format.nar() }
  if @is_zero() { return self }
  @format.round(false, magnitude.square_root(@magnitude()))
}

fn signs_differ(a: Posit, b: Posit) -> Bool { (a.pattern < 0) != (b.pattern < 0) }
