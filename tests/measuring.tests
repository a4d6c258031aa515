// The error and the misses that `measure` finds for one format.
import posit { Fit, Format, Target, posit8 }
import random
import ./fit_model
import ./inputs
import ./model

test "a fit has the worst error, its sample and the count of misses" {
  // From 16 to 32, posit8s are 4 apart.
  samples = [0.0, 17.0, -18.0, 22.0, 20.5]
  expect posit8.measure(samples, :absolute(0.5))
    == Fit { format: posit8, worst_error: 2.0, worst_sample: -18.0, misses: 3 }

  expect posit8.measure(samples, :relative(0.1)).misses == 1
}

test "an error that's a hair over the target is a miss" {
  // This format's only positive number is 1. In floats, 1 - 0.3 rounds down to 0.7.
  format = Format(2, 0)
  expect format.measure([0.3], :absolute(0.7)).misses == 1
  expect format.measure([0.25], :absolute(0.75)).misses == 0
}

// The reported error has to be the least float that isn't below the exact one.
fn check_error(format: Format, sample: F64) {
  for target in [Target.relative(0.0), Target.absolute(0.0)] {
    exact = fit_model.exact_error(format, sample, target)
    reported = format.measure([sample], target).worst_error
    expect reported == F64.infinity() or exact.compare(model.exactly(reported)) <= 0
    expect exact.compare(model.exactly(reported.nextafter(-1.0))) > 0
  }
}

test "errors at the ends of the range are exact, rounded up" {
  for format in inputs.formats(2, 32) {
    for sample in [0.0, 5e-324, F64.smallest_normal(), F64.max_value()] {
      check_error(format, sample)
    }

    for end in [format.min_positive().to_float(), format.max_positive().to_float()] {
      for sample in [end, end.nextafter(0.0), end.nextafter(2.0 * end)] {
        check_error(format, sample)
      }
    }
  }
}

test "errors of random samples are exact, rounded up" (seed: u32) {
  var rng = random.new(seed)
  for format in inputs.formats(2, 32) {
    spread = 1 << rng.below(11)
    check_error(format, (rng.float() - 0.5).ldexp(rng.between(-spread, spread)))
  }
}
