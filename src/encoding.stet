// Turns a positive pattern into its magnitude, and rounds a magnitude to a pattern.
//
// Both go by way of a *word*, which is the bits after the sign, padded with zeros, and
// a *position*, which is a fixed-point number with the regime as its whole part and the bits after
// the regime as its fraction. A position times 2^exponent_size is a magnitude's rank. So the width
// only matters to the word, and the exponent size only to the rank.

part of posit

inline fn Format.decode(self, pattern: Int) -> Magnitude {
  require 1 <= pattern <= @max_pattern()

  claim result.rank() == definition.rank(@exponent_size, definition.word_of(@width, pattern))
  claim -max_posit_scale <= result.scale <= max_posit_scale
  claim result.scale.abs() <= @max_scale()

  word = u32(pattern << (33 - Int(@width)))
  prove read_position(word).abs() <= (Int(@width) - 2) << 30
  Magnitude.from_rank(read_position(word) << Int(@exponent_size))
}

// The position has 30 bits after its point.
inline fn read_position(word: u32) -> Int {
  claim result == definition.position(word) by bits
  claim if 2 <= word <= 0xffff_fffe { -30 << 30 <= result <= 30 << 30 } by bits
  claim every n in 0..31 {
    if 1 << (31 - n) <= word <= (1 << 32) - (1 << (31 - n)) { -n << 30 <= result <= n << 30 }
  } by bits

  is_run_of_ones = (word >> 31) == 1
  run = (if is_run_of_ones { ~word } else { word }).leading_zeros()
  regime = if is_run_of_ones { run - 1 } else { -run }
  (regime << 30) + Int(u32.wrap(u64(word) <<% (run + 1)) >> 2)
}

inline fn Format.encode(self, number: Truncated) -> Int {
  claim 1 <= result <= @max_pattern()
  claim result == 1 or number.rank() >= 2 * @boundary_rank(2 * result - 1) + result % 2
  claim result == @max_pattern() or number.rank() <= 2 * @boundary_rank(2 * result + 1) - result % 2

  @round_position(sticky_shift(number.rank(), @exponent_size))
}

// Shifts right, and sets the last bit if any ones were lost.
inline fn sticky_shift(n: Int, count: ExponentSize) -> Int {
  // So the result compares with an even number as the exact quotient would.
  claim every half: Int {
    (result < 2 * half) == (n < 2 * half * (1 << count))
      and (result > 2 * half) == (n > 2 * half * (1 << count))
  }

  (n >> Int(count)) | Int((n & ((1 << Int(count)) - 1)) != 0)
}

// The position has 31 bits after its point. One beyond the range gets the pattern at that end.
inline fn Format.round_position(self, position: Int) -> Int {
  claim 1 <= result <= @max_pattern()
  claim result == 1
    or position
      >= 2 * definition.position(definition.word_of(@width + 1, 2 * result - 1)) + result % 2
  claim result == @max_pattern()
    or position
      <= 2 * definition.position(definition.word_of(@width + 1, 2 * result + 1)) - result % 2

  regime = position >> 31
  max_regime = Int(@width) - 2
  if regime >= max_regime { return @max_pattern() }
  if regime < -max_regime { return 1 }

  word = write_word(regime, u32(position & 0x7fff_ffff))
  pattern = round_word(word, @width)
  proof {
    prove word >= 1 << (63 - max_regime)
    prove word < (1 << 64) - (1 << (63 - max_regime))
    word_compares_as_position(position, word, @width + 1, 2 * pattern - 1)
    word_compares_as_position(position, word, @width + 1, 2 * pattern + 1)
  }

  pattern
}

// Writes a regime and the 31 bits after it. A 64-bit word always has room for them all.
inline fn write_word(regime: Int, tail: u32) -> u64 {
  require -30 <= regime < 30, tail < 1 << 31

  spec position = regime * (1 << 31) + tail
  claim is_written_as(position, result)
  claim every n in 0..31 {
    if regime >= -n { result >= 1 << (63 - n) }
  } by bits

  claim every n in 0..31 {
    if regime < n { result < (1 << 64) - (1 << (63 - n)) }
  } by bits

  // The word starts as 10 or 01, and a signed shift repeats its first bit.
  (start, repeats) = if regime >= 0 { (-2, regime) } else { (1, ~regime) }
  word = u64.wrap(((start << 62) | (Int(tail) << 31)) >> repeats)
  proof {
    top = u32.wrap(word >> 32)
    kept = (tail >> (repeats + 1)) << repeats
    prove definition.regime(top) == regime by bits
    prove u32.wrap(u64(top) <<% (repeats + 2)) >> 2 == kept by bits
    prove (u32.wrap(word) == 0) == (kept * 2 == tail) by bits
    prove 0 <= tail - kept * 2 < 2 * (1 << repeats) by bits
    definition.next_position(top)
  }

  word
}

// Rounds a word to its first width - 1 bits, with ties going to the even pattern.
inline fn round_word(word: u64, width: Width) -> Int {
  spec half = 1 << (64 - Int(width))
  claim (2 * result - 1) * half + result % 2 <= word <= (2 * result + 1) * half - result % 2
  claim 0 <= result <= 1 << (Int(width) - 1)
  claim if word >= 2 * half { result >= 1 }
  claim if word < (1 << 64) - 2 * half { result < 1 << (Int(width) - 1) }

  kept = word >> (65 - Int(width))
  dropped = word <<% (Int(width) - 1)
  Int(kept) + Int((dropped | (kept & 1)) > 1 << 63)
}

inline fn Posit.magnitude(self) -> Magnitude {
  require not @is_zero(), not @is_nar()

  claim result.value() == @value().abs()
  claim result.scale.abs() <= @format.max_scale()

  @format.decode(Int(@pattern).abs())
}

// Every result that isn't zero or NaR is made here.
inline fn Format.round(self, is_negative: Bool, number: Truncated) -> Posit {
  claim result.format == self and not result.is_nar() and not result.is_zero()
  claim every exact: Exact {
    if number.stands_for(exact) { result.is_rounded(is_negative, exact) }
  }

  pattern = @encode(number)
  prove every exact: Exact {
    if number.stands_for(exact) { exact.rounds_to(@width, @exponent_size, pattern) }
  } by {
    magnitude.compares_by_rank(number, exact, @boundary_rank(2 * pattern - 1))
    magnitude.compares_by_rank(number, exact, @boundary_rank(2 * pattern + 1))
  }

  @with_pattern(if is_negative { -pattern } else { pattern })
}
