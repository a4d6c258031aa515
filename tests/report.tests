// A report's rows, and how they print. tests/ranking.tests checks which format each row names.
import posit
import ./inputs { random_request }

test "a report's only row without misses is the recommended format" (seed: u32) {
  (samples, target) = random_request(seed)
  report = posit.report(samples, target)
  expect report.recommended == posit.recommend(samples, target)
  expect report.fits.size == Int(report.recommended?.width else 32) - 1
  for at, fit in report.fits {
    expect fit.format.width == at + 2 and fit == fit.format.measure(samples, target)
    expect (fit.misses == 0) == (report.recommended == fit.format)
  }
}

test "a report shows each width up to the recommended one" {
  expect "{posit.report([1.5, -4.0], :relative(0.25))}" == """
    best format  worst error  misses  worst sample
    posit<2,0>       7.50e-1       2  -4
    posit<3,1>       3.34e-1       1  1.5
    posit<4,0>             0       0  1.5
    posit<4,0> is the narrowest format with a relative error of at most 0.25 on 2 samples.
    """
}

test "a report says so if no format is good enough" {
  report = posit.report([0.1], :absolute(0.0))
  expect "{report}".ends_with("\nNo format has an absolute error of at most 0 on 1 sample.")
}

test "a printed report's figures read back as the report's" (seed: u32) {
  (samples, target) = random_request(seed)
  report = posit.report(samples, target)
  printed = "{report}"
  lines = printed.lines()
  expect lines.size == report.fits.size + 2

  for at, fit in report.fits {
    [format, error, misses, sample] = lines[at + 1].words().list() else panic("not four columns")
    expect format == "{fit.format}" and misses.to_int() == fit.misses
    expect fit.worst_error <= (try error.to_float()) <= 1.01 * fit.worst_error
    expect sample.to_float() == fit.worst_sample
  }

  (verdict, figures) = lines[lines.size - 1].cut_text(" error of at most ")
  expect verdict.starts_with(report.recommended.map(format => "{format} is") else "No format")
  expect verdict.ends_with(if target is :relative(_) { "relative" } else { "absolute" })

  [limit, "on", count, _] = (try figures).words().list() else panic("no limit and count")
  expect limit.to_float() == target.limit() and count.to_int() == samples.size
}

test "a report that a caller changed prints, even with a negative error" {
  var report = posit.report([1.0], :absolute(0.25))
  report.fits[0].worst_error -= report.target.limit()
  expect "{report}".lines()[1].words().list() == ["posit<2,0>", "-0.25", "0", "1"]
}
