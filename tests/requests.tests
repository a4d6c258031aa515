// The samples and targets that `measure`, `recommend` and `report` refuse.
import posit { FitError, Target, posit8 }

test "bad samples and targets are refused" {
  bad = each(F64.nan(), F64.infinity(), -F64.infinity())
  expect posit8.measure([], :relative(0.1)) fails :no_samples
  expect posit8.measure([1.0, bad, bad], :relative(0.1)) fails :not_finite(1)
  expect posit8.measure([1.0], :relative(bad)) fails :invalid_target
  expect posit8.measure([1.0], :absolute(-1e-300)) fails :invalid_target
}

test "a recommendation needs good samples and a good target" {
  expect posit.recommend([], :relative(0.1)) fails :no_samples
  expect posit.recommend([F64.nan()], :relative(0.1)) fails :not_finite(0)
  expect posit.recommend([1.0], :relative(-0.1)) fails :invalid_target
}

test "a bad target is refused before bad samples" {
  lists: List<List<F64>> = [[1.0], [], [1.0, F64.nan()]]
  target = Target.relative(-1.0)
  for samples in lists {
    expect posit8.measure(samples, target) fails :invalid_target
    expect posit.recommend(samples, target) fails :invalid_target
    expect posit.report(samples, target) fails :invalid_target
  }
}

test "a refused request says what was wrong" {
  expect "{FitError.invalid_target}" == "an error target has to be finite, and can't be negative"
  expect "{FitError.no_samples}" == "there are no samples"
  expect "{FitError.not_finite(1)}" == "the sample at index 1 isn't finite"
}
