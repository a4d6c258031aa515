// Why comparing the worst errors and misses that `fit` reports finds the best format of a width.

part of posit

spec fn Format.ranks_no_lower(self, other: Format, request: Request) -> Bool {
  fit = @fit(request)
  other_fit = other.fit(request)
  if fit.worst_error != other_fit.worst_error { return fit.worst_error < other_fit.worst_error }
  (fit.misses, @exponent_size) <= (other_fit.misses, other.exponent_size)
}

proof fn less_error_is_more_accurate(a: Fit, b: Fit, samples: [F64], target: Target) {
  require a.describes(samples, target), b.describes(samples, target)

  claim a.format.is_more_accurate(b.format, samples, target) == (a.worst_error < b.worst_error)

  // The lesser error is itself a limit that tells them apart.
  if a.worst_error < b.worst_error { prove is_valid_limit(a.worst_error) }
}

proof fn least_error_is_best(best: Format, request: Request) {
  require every other: Format {
    if other.width == best.width { best.ranks_no_lower(other, request) }
  }

  claim best.is_best_of_its_width(request.samples, request.target)

  fit = best.fit(request)
  prove every other: Format {
    best.is_more_accurate(other, request.samples, request.target)
        == (fit.worst_error < other.fit(request).worst_error)
      and other.is_more_accurate(best, request.samples, request.target)
        == (other.fit(request).worst_error < fit.worst_error)
  } by {
    less_error_is_more_accurate(fit, other.fit(request), request.samples, request.target)
  }
}
