// Why rounding a word's bits rounds the number that they stand for.

part of posit

// The rank of a pattern of the format that's one bit wider.
spec fn Format.boundary_rank(self, pattern: Int) -> Int {
  require 0 < pattern < 1 << Int(@width)

  definition.rank(@exponent_size, definition.word_of(@width + 1, pattern))
}

// The word's high half is the last one whose position isn't above this one, and its low half is
// zero if they're equal.
spec fn is_written_as(position: Int, word: u64) -> Bool {
  top = u32.wrap(word >> 32)
  0 < top < 0xffff_ffff
    and 2 * definition.position(top) <= position < 2 * definition.position(top +% 1)
    and (2 * definition.position(top) == position) == (u32.wrap(word) == 0)
}

proof fn word_compares_as_position(position: Int, word: u64, width: Int, pattern: Int) {
  require is_written_as(position, word), 2 <= width <= 33, 0 < pattern < 1 << (width - 1)

  spec other = definition.word_of(width, pattern)

  claim (word < pattern * (1 << (65 - width))) == (position < 2 * definition.position(other))
  claim (word > pattern * (1 << (65 - width))) == (position > 2 * definition.position(other))

  top = u32.wrap(word >> 32)
  if other < top { definition.positions_rise(other, top) }
  if other > top +% 1 { definition.positions_rise(top +% 1, other) }
}

proof fn rounds_to_itself(x: Posit) {
  claim x.is_nar() or x.is_rounded_ratio(x.value(), 1)

  if x.is_nar() or x.is_zero() { return }

  Format { width, exponent_size } = x.format
  pattern = Int(x.pattern).abs()
  definition.values_rise(width + 1, exponent_size, 2 * pattern - 1, 2 * pattern)
  definition.values_rise(width + 1, exponent_size, 2 * pattern, 2 * pattern + 1)
}
