// Compares `measure`, `recommend` and `report` with the model, all on the same samples.
import posit { Report, Target, posit8 }
import random
import ./fit_model
import ./inputs { random_request }

fn check_against_model(samples: [F64], target: Target) {
  for format in inputs.formats(2, 32) {
    expect format.measure(samples, target) == fit_model.measure(format, samples, target)
  }

  modeled = fit_model.report(samples, target)
  expect posit.recommend(samples, target) == modeled.recommended
  expect posit.report(samples, target) == modeled
}

test "fits, recommendations and reports match the model on random samples" (seed: u32) {
  (samples, target) = random_request(seed)
  check_against_model(samples, target)
}

// Samples and limits of a few bits make ties: between two samples' errors, between two formats',
// and between an error and the limit.
test "fits, recommendations and reports match the model where errors tie" (seed: u32) {
  var rng = random.new(seed)
  count = 2 + rng.below(5)
  samples = List.filled_by(count, _ => F64(rng.between(-7, 7)).ldexp(rng.between(-4, 4)))
  limit = F64(rng.below(4)).ldexp(rng.between(-4, 1))
  check_against_model(samples, if rng.chance(0.5) { :relative(limit) } else { :absolute(limit) })
}

const extreme_samples: List<List<F64>> = [
  [0.0, -0.0],
  [1.0, 1e-320, 5e-324],
  [1e-5, 1e300, -F64.max_value()],
  [5e-324, F64.max_value()],
]

test "fits, recommendations and reports match the model at the ends of a float's range" {
  limit = each(-0.0, 5e-324, 1.0, F64.max_value())
  check_against_model(each(extreme_samples), each(Target.relative(limit), Target.absolute(limit)))
}

test "one bad sample is found anywhere in a long list" {
  var samples = List.filled(5000, 1.0)
  samples[each(0, 1, 2500, 4999)] = 0.1
  target = Target.relative(0.001)
  modeled = fit_model.report([1.0, 0.1], target)
  expect posit.report(samples, target) == Report { ..modeled, sample_count: 5000 }
  expect posit8.measure(samples, target) == fit_model.measure(posit8, [1.0, 0.1], target)
}
