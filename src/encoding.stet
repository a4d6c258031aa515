// Turns a positive pattern into its magnitude, and rounds a magnitude to a pattern.
//
// Both go by way of a *word*, which is the bits after the sign, padded with zeros, and
// a *position*, which is a fixed-point number with the regime as its whole part and the bits after
// the regime as its fraction. A position times 2^exponent_size is a magnitude's rank. So the width
// only matters to the word, and the exponent size only to the rank.

part of posit

inline fn Format.decode(self, pattern: Int) -> Magnitude {
  require 1 <= pattern <= @max_pattern()

  claim result.rank() == definition.rank(@exponent_size, definition.word_of(@width, pattern))
  claim -960 <= result.scale <= 960

  word = u32(pattern << (33 - Int(@width)))
  Magnitude.from_rank(read_position(word) << Int(@exponent_size))
}

// The position has 30 bits after its point.
inline fn read_position(word: u32) -> Int {
  claim result == definition.position(word) by bits
  claim if 2 <= word <= 0xffff_fffe { -30 << 30 <= result <= 30 << 30 } by bits

  is_run_of_ones = (word >> 31) == 1
  run = (if is_run_of_ones { ~word } else { word }).leading_zeros()
  regime = if is_run_of_ones { run - 1 } else { -run }
  (regime << 30) + Int(u32.wrap(u64(word) <<% (run + 1)) >> 2)
}

inline fn Format.encode(self, number: Truncated) -> Int {
  claim 1 <= result <= @max_pattern()

  // One more bit at the end says whether anything was cut off after it.
  rank = 2 * number.floor.rank() + Int(number.is_inexact)
  cut_off = rank & ((1 << Int(@exponent_size)) - 1)
  @round_position((rank >> Int(@exponent_size)) | Int(cut_off != 0))
}

// The position has 31 bits after its point. One beyond the range gets the pattern at that end.
inline fn Format.round_position(self, position: Int) -> Int {
  claim 1 <= result <= @max_pattern()

  regime = position >> 31
  max_regime = Int(@width) - 2
  if regime >= max_regime { return @max_pattern() }
  if regime < -max_regime { return 1 }
  round_word(write_word(regime, u32(position & 0x7fff_ffff)), @width)
}

// Writes a regime and the 31 bits after it. A 64-bit word always has room for them all.
inline fn write_word(regime: Int, tail: u32) -> u64 {
  require -30 <= regime < 30, tail < 1 << 31

  // The word starts as 10 or 01, and a signed shift repeats its first bit.
  (start, repeats) = if regime >= 0 { (-2, regime) } else { (1, ~regime) }
  u64.wrap(((start << 62) | (Int(tail) << 31)) >> repeats)
}

// Rounds a word to its first width - 1 bits, with ties going to the even pattern.
inline fn round_word(word: u64, width: Width) -> Int {
  kept = word >> (65 - Int(width))
  dropped = word <<% (Int(width) - 1)
  Int(kept) + Int((dropped | (kept & 1)) > 1 << 63)
}

inline fn Posit.magnitude(self) -> Magnitude {
  require not @is_zero(), not @is_nar()

  @format.decode(Int(@pattern).abs())
}

// Every result that isn't zero or NaR is made here.
inline fn Format.round(self, is_negative: Bool, number: Truncated) -> Posit {
  pattern = @encode(number)
  @with_pattern(if is_negative { -pattern } else { pattern })
}
