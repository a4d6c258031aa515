// Why values rise with their patterns: positions rise with words, and values with ranks.

part of definition

pub proof fn positions_rise(low: u32, high: u32) {
  require 0 < low < high

  claim position(low) < position(high) by bits
}

// Each bit that the run takes doubles the distance to the next word.
pub proof fn next_position(word: u32) {
  require 0 < word < 0xffff_ffff

  claim position(word +% 1) == position(word) + (1 << (run(word) - 1)) by bits
}

pub proof fn two_to_splits(low: Int, high: Int) {
  require unit_exponent <= low <= high

  claim two_to(high) == two_to(low) * (1 << (high - low))
}

pub proof fn two_to_scales(exponent: Int, count: Int) {
  require exponent >= unit_exponent, count >= 0

  claim two_to(exponent + count) == two_to(exponent) * big.power(2, count)

  if count > 0 { two_to_scales(exponent, count - 1) }
}

pub proof fn two_to_multiplies(a: Int, b: Int) {
  require a >= unit_exponent, b >= unit_exponent, a + b >= unit_exponent

  claim two_to(a) * two_to(b) == two_to(a + b) * two_to(0)

  shift_of_sum(a - unit_exponent, b - unit_exponent)
  shift_of_sum(a + b - unit_exponent, -unit_exponent)
}

pub proof fn values_rise_with_ranks(low: Int, high: Int) {
  require min_rank <= low < high

  claim value_at(low) < value_at(high)
}

pub proof fn ranks_rise(width: Int, exponent_size: Int, low: Int, high: Int) {
  require 2 <= width <= 33, 0 <= exponent_size <= 5, 0 < low < high < 1 << (width - 1)

  claim rank(exponent_size, word_of(width, low)) < rank(exponent_size, word_of(width, high))

  positions_rise(word_of(width, low), word_of(width, high))
}

pub proof fn values_rise(width: Int, exponent_size: Int, low: Int, high: Int) {
  require 2 <= width <= 33, 0 <= exponent_size <= 5, 0 < low < high < 1 << (width - 1)

  claim value(width, exponent_size, low) < value(width, exponent_size, high)

  ranks_rise(width, exponent_size, low, high)
  values_rise_with_ranks(
    rank(exponent_size, word_of(width, low)),
    rank(exponent_size, word_of(width, high)),
  )
}
