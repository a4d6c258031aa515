// Which format of a width is best, for both a recommendation and a report's row. It has the least
// worst error, then the fewest misses, and then the smallest exponent.
import posit { Format, Target, posit8 }
import ./checks { row }

test "of equally narrow formats, the one with the least error is recommended" {
  // With three bits, 4 is stored as 2 if there's no exponent, and as 4 if there's one bit of it.
  expect Format(3, 0).measure([4.0], :relative(0.5)).misses == 0
  expect posit.recommend([4.0], :relative(0.5)) == Format(3, 1)
}

test "a smaller worst error outranks fewer misses" {
  samples = [1.1, 0.1, 1.6, 0.8]
  target = Target.relative(0.01)
  expect Format(8, 0).measure(samples, target).misses == 1
  expect row(posit.report(samples, target), 8) == "posit<8,1> 2.28e-2 4 1.1"
}

test "errors that round up to the same float are a tie" {
  // Each of these is so far beyond the narrow formats that its relative error rounds up to 1.
  expect posit8.measure([1e100, 1e300], :relative(1.0)).worst_sample == 1e100

  // posit<3,5> would come a little nearer to 1e300, with 2^32 against 2^16.
  samples = [1e-5, 1e300]
  expect Format(3, each(4, 5)).measure(samples, :relative(1.0)).worst_error == 1.0
  expect posit.recommend(samples, :relative(1.0)) == Format(3, 4)
}

test "worst errors that only print alike aren't a tie" {
  // posit<3,5> comes a little nearer to 1e15 than posit<3,4>, which alone holds 65536.
  samples = [65_536.0, 1e15]
  target = Target.relative(0.01)
  rival = Format(3, 4).measure(samples, target)
  expect 0.999 < rival.worst_error < 1.0 and rival.misses == 1
  expect row(posit.report(samples, target), 3) == "posit<3,5> 1.00e0 2 1000000000000000"
}

test "of formats whose worst errors tie, a row has the one with the fewest misses" {
  report = posit.report([0.015, 0.013, -0.015, 0.026, 0.011], :absolute(0.0002))
  expect report.recommended == Format(11, 2)

  // Exponent sizes 1, 2 and 3 tie, with 5, 2 and 2 misses at 10 bits, and 5 each at 8 bits.
  expect row(report, 10) == "posit<10,2> 3.68e-4 2 0.026"
  expect row(report, 8) == "posit<8,1> 1.35e-3 5 0.026"
}

test "a row's worst sample is that of the format that wins a tie" {
  // posit<8,0> is off by 1 on both 13 and 33, and posit<8,1> only on 33.
  report = posit.report([13.0, 33.0, 24.0], :absolute(0.5))
  expect row(report, 8) == "posit<8,1> 1.00e0 1 33"
  expect report.recommended == Format(11, 1)
}

test "misses decide the rows that a huge outlier ties" {
  report = posit.report([0.82, 570.0, 1900.0, 1e300], :relative(0.01))
  expect report.recommended is none

  for (width, exponent_size, misses) in [(12, 2, 2), (16, 1, 1), (18, 0, 1), (32, 5, 1)] {
    fit = report.fits[width - 2]
    expect fit.format == Format(width, exponent_size) and fit.misses == misses
  }
}

test "of tied formats that meet the target, the smallest exponent is recommended" {
  samples = [0.82, -0.31, 0.057, 1.9]
  target = Target.relative(0.03)
  report = posit.report(samples, target)
  expect posit.recommend(samples, target) == Format(9, 1)
  expect report.recommended == Format(9, 1) and report.fits.last()?.format == Format(9, 1)
}
