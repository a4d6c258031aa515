// The formats, posits, quires and samples that the tests try.
import posit { Format, Posit, Quire, Target }
import random

pub fn formats(narrowest: Int, widest: Int) -> List<Format> {
  var all = List<Format>()
  for width in narrowest..=widest {
    for exponent_size in 0..=5 {
      all.push(Format { width: u8(width), exponent_size: u8(exponent_size) })
    }
  }

  all
}

pub fn with_pattern(format: Format, pattern: Int) -> Posit {
  format.from_bits(u32(pattern.floor_mod(1 << Int(format.width)))) else panic("it fits the width")
}

// In the order of their patterns, so NaR is first.
pub fn all_posits(format: Format) -> List<Posit> {
  count = 1 << Int(format.width)
  List.filled_by(count, at => with_pattern(format, at - count / 2))
}

// Zero, NaR, one, minus one, and the patterns beside them, which include the ends of the range.
pub fn edge_posits(format: Format) -> List<Posit> {
  quarter = 1 << (Int(format.width) - 2)
  [0, 1, 2, 3].flat_map(turn => [-1, 0, 1].map(step => with_pattern(format, turn * quarter + step)))
}

// Random bits would seldom have a long regime, or the short fraction that leads to a tie.
pub fn random_posit(format: Format, edit rng: random.Rng) -> Posit {
  size = Int(format.width) - 1
  var pattern = rng.below(1 << size)
  if rng.chance(0.5) { pattern >>= rng.below(size) }
  if rng.chance(0.5) { pattern ^= (1 << size) - 1 }
  if rng.chance(0.3) { pattern = pattern.round_down(1 << rng.below(size)) }
  with_pattern(format, if rng.chance(0.5) { -pattern } else { pattern })
}

pub fn quire_of(x: Posit) -> Quire {
  var quire = Quire(x.format)
  quire.add(x)
  quire
}

// A few samples, and a target that any number of formats may meet, from all to none.
pub fn random_request(seed: u32) -> (List<F64>, Target) {
  var rng = random.new(seed)
  spread = 1 << rng.below(7)
  count = 1 + rng.below(5)
  samples = List.filled_by(count, _ => rng.normal().ldexp(rng.between(-spread, spread)))
  limit = rng.float().ldexp(rng.between(-30, 3))
  (samples, if rng.chance(0.5) { :relative(limit) } else { :absolute(limit) })
}
