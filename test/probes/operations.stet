// Exports each function of the package that neither takes nor returns a float, so that
// test/integer_only.py can read their machine code apart from the rest. It fails if one is
// missing, going by these names.
import posit { Format, InvalidText, LengthMismatch, Posit, Quire, UnsupportedFormat }

export fn format_new(width: Int, exponent_size: Int) -> Format fails UnsupportedFormat {
  Format(width, exponent_size)
}

export fn format_zero(format: Format) -> Posit { format.zero() }
export fn format_one(format: Format) -> Posit { format.one() }
export fn format_nar(format: Format) -> Posit { format.nar() }
export fn format_min_positive(format: Format) -> Posit { format.min_positive() }
export fn format_max_positive(format: Format) -> Posit { format.max_positive() }

export fn format_from_bits(format: Format, word: u32) -> Posit? { format.from_bits(word) }
export fn format_from_int(format: Format, n: Int) -> Posit { format.from_int(n) }
export fn posit_convert(x: Posit, format: Format) -> Posit { x.convert(format) }
export fn posit_bits(x: Posit) -> u32 { x.bits() }

export fn format_from_text(format: Format, text: Str) -> Posit fails InvalidText {
  format.from_text(text)
}

export fn posit_is_nar(x: Posit) -> Bool { x.is_nar() }
export fn posit_is_zero(x: Posit) -> Bool { x.is_zero() }
export fn posit_equal(a: Posit, b: Posit) -> Bool { a == b }
export fn posit_less(a: Posit, b: Posit) -> Bool { a.less(b) }

export fn posit_neg(x: Posit) -> Posit { x.neg() }
export fn posit_abs(x: Posit) -> Posit { x.abs() }
export fn posit_add(a: Posit, b: Posit) -> Posit { a.add(b) }
export fn posit_sub(a: Posit, b: Posit) -> Posit { a.sub(b) }
export fn posit_mul(a: Posit, b: Posit) -> Posit { a.mul(b) }
export fn posit_div(a: Posit, b: Posit) -> Posit { a.div(b) }
export fn posit_sqrt(x: Posit) -> Posit { x.sqrt() }

export fn quire_new(format: Format) -> Quire { Quire(format) }
export fn quire_add(edit quire: Quire, x: Posit) { quire.add(x) }
export fn quire_sub(edit quire: Quire, x: Posit) { quire.sub(x) }
export fn quire_add_product(edit quire: Quire, x: Posit, y: Posit) { quire.add_product(x, y) }
export fn quire_sub_product(edit quire: Quire, x: Posit, y: Posit) { quire.sub_product(x, y) }
export fn quire_add_quire(edit quire: Quire, other: Quire) { quire.add_quire(other) }
export fn quire_sub_quire(edit quire: Quire, other: Quire) { quire.sub_quire(other) }
export fn quire_to_posit(quire: Quire) -> Posit { quire.to_posit() }
export fn quire_convert(quire: Quire, format: Format) -> Posit { quire.convert(format) }
export fn quire_is_nar(quire: Quire) -> Bool { quire.is_nar() }
export fn quire_is_zero(quire: Quire) -> Bool { quire.is_zero() }
export fn quire_equal(a: Quire, b: Quire) -> Bool { a == b }

export fn posit_mul_add(x: Posit, y: Posit, z: Posit) -> Posit { x.mul_add(y, z) }
export fn format_sum(format: Format, terms: [Posit]) -> Posit { format.sum(terms) }

export fn format_dot(format: Format, left: [Posit], right: [Posit]) -> Posit fails LengthMismatch {
  format.dot(left, right)
}
