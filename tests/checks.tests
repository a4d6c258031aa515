// Helpers that the tests of several subjects share.
import posit { Format, Posit }
import ./inputs
import ./model

// The posit that a call should return for the model's exact answer, which is none for NaR.
pub fn expected_posit(format: Format, exact: model.Fraction?) -> Posit {
  inputs.with_pattern(format, exact.map(x => model.round(format, x)) else model.nar(format))
}
