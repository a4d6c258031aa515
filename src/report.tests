// How a report's table rounds an error up to three digits. `scientific` is private, so its tests
// are beside it, and not in tests/report.tests.

test scientific {
  0.0                    => "0"
  0.5                    => "5.00e-1"
  123.0                  => "1.23e2"
  0.010001               => "1.01e-2"
  0.9991                 => "1.00e0"
  5e-324                 => "5.00e-324"
  1e300                  => "1.00e300"
  1.7905284305910709e308 => "1.80e308"
  F64.infinity()         => "Infinity"
}

// A printed error is no less than the real one, and wouldn't be if its last digit were one lower.
fn check_scientific(error: F64) {
  printed = scientific(error)
  if error > 1.79e308 {
    // The next figure up is beyond the largest float, so it can't be read back.
    expect printed == "1.80e308"
    return
  }

  expect (try printed.to_float()) >= error

  (digits, exponent) = printed.cut('e')
  hundredths = digits.replace(".", "").to_int() else panic("no digits")
  power = exponent?.to_int() else panic("no exponent")
  expect 100 <= hundredths <= 999

  below = if hundredths == 100 { "999e{power - 3}" } else { "{hundredths - 1}e{power - 2}" }
  lower = below.to_float() else panic("it's a number")

  // The tiniest floats hold fewer than three digits, so two figures can read as the same one.
  expect lower < error or (error < 1e-320 and lower == error)
}

test "any error is printed rounded up" (x: F64) {
  if x.is_finite() and x != 0.0 { check_scientific(x.abs()) }
}

test "an error that's a hair from three digits is printed rounded up" {
  power = each(-300, -18, -3, 0, 20, 305)
  for digits in 100..1000 {
    round = try "{digits}e{power}".to_float()
    for error in [round.nextafter(0.0), round, round.nextafter(F64.infinity())] {
      check_scientific(error)
    }
  }
}
