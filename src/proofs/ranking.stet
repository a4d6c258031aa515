// Why comparing the worst errors and misses that `fit` reports finds the best format of a width.
//
// These are only about fits that the code has made, since an importer's proofs don't assume that
// any other call of `fit` would return.

part of posit

proof fn figures_give_the_rank(a: Fit, b: Fit, samples: [F64], target: Target) {
  require a.describes(samples, target), b.describes(samples, target)
  require (a.worst_error, a.misses, a.format.exponent_size)
    <= (b.worst_error, b.misses, b.format.exponent_size)

  claim a.format.ranks_no_lower(b.format, samples, target)

  // The lesser error is itself a limit that tells them apart.
  if a.worst_error < b.worst_error { prove is_valid_limit(a.worst_error) }
}

// So `recommend` needn't measure a format that has a miss.
proof fn meeting_outranks_missing(format: Format, samples: [F64], target: Target) {
  require is_valid_limit(target.limit()), format.holds_all(samples, target)

  claim every other: Format {
    if not other.holds_all(samples, target) { format.ranks_no_lower(other, samples, target) }
  }
}

proof fn best_is_unbeaten(best: Fit, samples: [F64], target: Target) {
  require best.describes(samples, target), best.format.is_best_of_its_width(samples, target)

  claim best.is_unbeaten(samples, target)

  prove every other: Fit {
    if other.describes(samples, target) and other.worst_error < best.worst_error {
      other.format.is_more_accurate(best.format, samples, target)
    }
  } by {
    prove is_valid_limit(other.worst_error)
  }
}
