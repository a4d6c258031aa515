// Turns a positive pattern into its magnitude, and rounds a magnitude to a pattern.

part of posit

// The scale of the largest posit. The smallest positive one has the opposite scale.
fn Format.max_scale(self) -> Int { (Int(@width) - 2) << Int(@exponent_size) }

inline fn Format.decode(self, pattern: Int) -> Magnitude {
  require 1 <= pattern <= @max_pattern()

  // With the regime at the top of a word, bits that the pattern has no room for read as zeros.
  word = u64(pattern) << (65 - Int(@width))
  is_run_of_ones = (word >> 63) == 1
  run = (if is_run_of_ones { ~word } else { word }).leading_zeros()
  regime = if is_run_of_ones { run - 1 } else { -run }

  exponent_size = Int(@exponent_size)
  tail = Int((word <<% (run + 1)) >> (64 - exponent_size - fraction_size))
  Magnitude {
    scale: (regime << exponent_size) + (tail >> fraction_size),
    significand: hidden_bit + (tail & (hidden_bit - 1)),
  }
}

// Writes the number as a posit of unlimited width, and rounds those bits to this format's width.
// A number beyond the format's range gets the pattern at that end of it.
inline fn Format.encode(self, number: Truncated) -> Int {
  claim 1 <= result <= @max_pattern()

  Magnitude { scale, significand } = number.floor
  if scale >= @max_scale() { return @max_pattern() }
  if scale < -@max_scale() { return 1 }

  exponent_size = Int(@exponent_size)
  regime = scale >> exponent_size
  exponent = scale & ((1 << exponent_size) - 1)
  tail_size = exponent_size + fraction_size
  tail = (exponent << fraction_size) + (significand - hidden_bit)

  // In binary, -2 is 1…10 and 1 is 0…01, so each ends in a regime of any length. The mask at the
  // end leaves as much of the run as belongs there.
  (regime_bits, run) = if regime >= 0 { (-2, regime + 1) } else { (1, -regime) }
  word = (regime_bits << tail_size) + tail
  excess = 2 + run + tail_size - Int(@width)

  // Adding just under a half carries above a tie, and one more carries at a tie too.
  breaks_tie = ((word >> excess) & 1) | Int(number.is_inexact)
  ((word + (1 << (excess - 1)) - 1 + breaks_tie) >> excess) & @max_pattern()
}

inline fn Posit.magnitude(self) -> Magnitude {
  require not @is_zero(), not @is_nar()

  @format.decode(Int(@pattern).abs())
}

// Every result that isn't zero or NaR is made here.
inline fn Format.round(self, is_negative: Bool, number: Truncated) -> Posit {
  pattern = @encode(number)
  @with_pattern(if is_negative { -pattern } else { pattern })
}
