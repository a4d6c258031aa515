// How narrow a recommended format is, and what it covers. tests/ranking.tests has its ties.
import posit { Format }
import ./fit_model
import ./inputs { random_request }
import ./model

test "the narrowest format is recommended" {
  expect posit.recommend([0.0, 1.0, -1.0], :relative(0.0)) == Format(2, 0)
  expect posit.recommend([1.5], :absolute(0.0)) == Format(4, 0)
  expect posit.recommend([65_536.0], :relative(0.0)) == Format(3, 4)
}

test "nothing is recommended if no format is good enough" {
  expect posit.recommend([0.1], :relative(1e-12)) is none
  expect posit.recommend([1.0, 1e300], :relative(0.5)) is none
}

test "a format is found even if the next wider one misses" {
  expect posit.recommend([9.0], :relative(0.6)) == Format(3, 1)
  expect Format(3, 1).measure([9.0], :relative(0.6)).misses == 0
  expect Format(4, 1).measure([9.0], :relative(0.6)).misses == 1
}

test "the recommendation is one of the model's narrowest" (seed: u32) {
  (samples, target) = random_request(seed)
  limit = model.exactly(target.limit())
  sufficient = inputs.formats(2, 32).filter(format => {
    samples.all(sample => fit_model.exact_error(format, sample, target).compare(limit) <= 0)
  })

  recommended = posit.recommend(samples, target)
  expect recommended?.width == sufficient.first()?.width
  if recommended is some(format) { expect sufficient.has(format) }
}

test "a format that's wider than the recommended one can miss an absolute target" {
  expect posit.recommend([0.13], :absolute(0.1)) == Format(3, 2)
  expect Format(3, 2).from_float(0.13).to_float() == 0.0625
  expect Format(4, 2).from_float(0.13).to_float() == 0.25
  expect Format(4, 2).measure([0.13], :absolute(0.1)).misses == 1
}

test "a recommendation covers storing its floats, and not reading their texts" {
  (format, sample) = (Format(8, 4), 1.0.ldexp(-39))
  expect posit.recommend([sample, 2.0 * sample], :absolute(1e-12)) == format
  expect format.from_float(sample).bits() == 0x0c
  expect "{sample}" == "1.8189894035458565e-12"
  expect format.from_text("{sample}").bits() == 0x0d
}
