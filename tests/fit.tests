import posit { Fit, FitError, Format, Target, posit8 }
import random
import ./inputs
import ./model

fn exact_error(format: Format, sample: F64, target: Target) -> model.Fraction {
  exact = model.exactly(sample)
  stored =
    model.value(format, model.round(format, exact)) else panic("a number never rounds to NaR")
  gap = stored.add(exact.neg()).abs()
  if target is :relative(_) and exact.abs().reciprocal() is some(factor) {
    gap.mul(factor)
  } else {
    gap
  }
}

test "a fit has the worst error, its sample and the count of misses" {
  // From 16 to 32, posit8s are 4 apart.
  samples = [0.0, 17.0, -18.0, 22.0, 20.5]
  expect posit8.measure(samples, :absolute(0.5))
    == Fit { format: posit8, worst_error: 2.0, worst_sample: -18.0, misses: 3 }

  expect posit8.measure(samples, :relative(0.1)).misses == 1
}

test "an error that's a hair over the target is a miss" {
  // This format's only positive number is 1. In floats, 1 - 0.3 rounds down to 0.7.
  format = Format(2, 0)
  expect format.measure([0.3], :absolute(0.7)).misses == 1
  expect format.measure([0.25], :absolute(0.75)).misses == 0
}

test "bad samples and targets are refused" {
  bad = each(F64.nan(), F64.infinity(), -F64.infinity())
  expect posit8.measure([], :relative(0.1)) fails :no_samples
  expect posit8.measure([1.0, bad, bad], :relative(0.1)) fails :not_finite(1)
  expect posit8.measure([1.0], :relative(bad)) fails :invalid_target
  expect posit8.measure([1.0], :absolute(-1e-300)) fails :invalid_target
  expect "{FitError.not_finite(1)}" == "the sample at index 1 isn't finite"
}

// The reported error has to be the least float that isn't below the exact one.
fn check_error(format: Format, sample: F64) {
  for target in [Target.relative(0.0), Target.absolute(0.0)] {
    exact = exact_error(format, sample, target)
    reported = format.measure([sample], target).worst_error
    expect reported == F64.infinity() or exact.compare(model.exactly(reported)) <= 0
    expect exact.compare(model.exactly(reported.nextafter(-1.0))) > 0
  }
}

test "errors at the ends of the range are exact, rounded up" {
  for format in inputs.formats(2, 32) {
    for sample in [0.0, 5e-324, F64.smallest_normal(), F64.max_value()] {
      check_error(format, sample)
    }

    for end in [format.min_positive().to_float(), format.max_positive().to_float()] {
      for sample in [end, end.nextafter(0.0), end.nextafter(2.0 * end)] {
        check_error(format, sample)
      }
    }
  }
}

test "errors of random samples are exact, rounded up" (seed: u32) {
  var rng = random.new(seed)
  for format in inputs.formats(2, 32) {
    spread = 1 << rng.below(11)
    check_error(format, (rng.float() - 0.5).ldexp(rng.between(-spread, spread)))
  }
}
