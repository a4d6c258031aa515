// Why comparing the worst errors that `fit` reports finds the best format of a width.

part of posit

spec fn Format.ranks_no_lower(self, other: Format, samples: [F64], target: Target) -> Bool {
  require is_valid_request(samples, target)

  error = @fit(samples, target).worst_error
  other_error = other.fit(samples, target).worst_error
  error < other_error or (error == other_error and @exponent_size <= other.exponent_size)
}

proof fn less_error_is_more_accurate(a: Fit, b: Fit, samples: [F64], target: Target) {
  require a.describes(samples, target), b.describes(samples, target)

  claim a.format.is_more_accurate(b.format, samples, target) == (a.worst_error < b.worst_error)

  // The lesser error is itself a limit that tells them apart.
  if a.worst_error < b.worst_error { prove is_valid_limit(a.worst_error) }
}

proof fn least_error_is_best(best: Format, samples: [F64], target: Target) {
  require is_valid_request(samples, target)
  require every other: Format {
    if other.width == best.width { best.ranks_no_lower(other, samples, target) }
  }

  claim best.is_best_of_its_width(samples, target)

  fit = best.fit(samples, target)
  prove every other: Format {
    best.is_more_accurate(other, samples, target)
        == (fit.worst_error < other.fit(samples, target).worst_error)
      and other.is_more_accurate(best, samples, target)
        == (other.fit(samples, target).worst_error < fit.worst_error)
  } by {
    less_error_is_more_accurate(fit, other.fit(samples, target), samples, target)
  }
}
