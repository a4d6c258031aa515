// Helpers that the tests of several subjects share.
import posit { Format, InvalidText, Posit, Report, posit16 }
import sim
import tasks
import ./inputs
import ./model
import ./reading_model

// The posit that a call should return for the model's exact answer, which is none for NaR.
pub fn expected_posit(format: Format, exact: model.Fraction?) -> Posit {
  inputs.with_pattern(format, exact.map(x => model.round(format, x)) else model.nar(format))
}

// The refusal has to hold the text, and show it as `quoted`, or else as the model does.
pub fn check_refused(text: Str, quoted: Text? = none) {
  shown = quoted else reading_model.quoted(text)
  x = posit16.from_text(text) catch refusal {
    expect refusal == InvalidText { text }
    expect "{refusal}" == "{shown} is neither a decimal number nor NaR"
    return
  }

  panic("{shown} was read as {x}")
}

pub fn check_panics<R: Copy + Owned, E: Copy>(call: fn() -> R fails E) {
  sim.allow_panics(1)
  expect tasks.isolated(call) fails tasks.StopReport { reason: :panic, .. }
}

// A report's row of this width, as it's printed but with single spaces.
pub fn row(report: Report, width: Int) -> Text {
  "{report}".lines()[width - 1].words().list().join(" ")
}
