// How a posit prints, and that it reads back.
import posit { Format, Posit, posit8, posit16, posit32 }
import random
import ./inputs
import ./model

test "a posit prints as its value" {
  expect "{posit8.from_float(-1.5)} {posit8.zero()} {posit8.nar()}" == "-1.5 0 NaR"
}

test "a large posit prints with only the digits that its float needs" {
  largest = posit16.max_positive()
  expect largest.to_float() == 1.0.ldexp(56)
  expect "{largest} {largest.neg()}" == "72057594037927940 -72057594037927940"
}

test "a printed posit reads back as its exact value" (format: Format, seed: u32) {
  var rng = random.new(seed)
  for x in inputs.edge_posits(format) + [inputs.random_posit(format, edit rng)] {
    value = model.value(format, x.pattern) else continue
    expect model.exactly(try "{x}".to_float()).compare(value) == 0
  }
}

fn check_reads_back(x: Posit) { expect x.format.from_text("{x}") == x }

test "every posit of up to 12 bits, and every posit16, reads back" {
  for format in inputs.formats(2, 12) + [posit16] {
    for x in inputs.all_posits(format) { check_reads_back(x) }
  }
}

test "posits of every wider format read back" {
  var rng = random.new(1)
  for format in inputs.formats(13, 32) {
    for x in inputs.edge_posits(format) { check_reads_back(x) }
    for _ in 0..300 { check_reads_back(inputs.random_posit(format, edit rng)) }
  }
}

test "reading a printed posit in another format can differ from converting it" {
  x = try posit32.from_bits(0x0006_8000)
  expect "{x}" == "2.1316282072803006e-14"
  expect posit16.from_text("{x}").bits() == 0x0007
  expect posit32.from_text("{x}").convert(posit16).bits() == 0x0006
}
