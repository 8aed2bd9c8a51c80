fn of(part: Size, whole: Size) -> Share { Share { part, whole } }

fn ends(control: Share, trial: Share) -> (Tenths, Tenths)? { interval(control, trial, 196)?.ends() }

test "a rate's halves round up" {
  expect of(1, 16).rate() == 63
  expect of(1, 3).rate() == 333 and of(2, 3).rate() == 667
  expect of(1, 2000).rate() == 1 and of(1, 2001).rate() == 0
  expect of(0, 5).rate() == 0 and of(5, 5).rate() == 1000
}

test "a difference is rounded once, with halves away from zero" {
  expect difference(of(1, 3), of(2, 3)) == 333
  expect difference(of(1, 16), of(0, 6)) == -63 and difference(of(0, 6), of(1, 16)) == 63
  expect difference(of(1, 5), of(23, 80)) == 88 and difference(of(23, 80), of(1, 5)) == -88
  expect difference(of(1, 2001), of(0, 1)) == 0
}

test "an empty group has no rate, difference or interval" {
  expect of(0, 0).rate() is none
  for (control, trial) in [(of(0, 0), of(1, 2)), (of(1, 2), of(0, 0)), (of(0, 0), of(0, 0))] {
    expect difference(control, trial) is none and ends(control, trial) is none
  }
}

test "an interval is kept within 100 points" {
  expect ends(of(1, 2), of(3, 3)) == (-303, 903)
  expect ends(of(0, 1), of(1, 1)) == (-421, 1000)
  expect ends(of(1, 1), of(0, 1)) == (-1000, 421)
}

test "an end that's exactly a half rounds away from zero" {
  expect ends(of(1, 6), of(11, 14)) == (133, 868)
  expect ends(of(11, 14), of(1, 6)) == (-868, -133)
  expect ends(of(1, 6), of(3, 14)) == (-368, 368)
}

test "whether zero is left out goes by the unrounded ends" {
  // Two standard errors are exactly this difference.
  expect interval(of(2, 6), of(23, 30), 200)?.leaves_out_zero() == false
  expect interval(of(2, 6), of(23, 30), 199)?.leaves_out_zero() == true
  expect interval(of(23, 30), of(2, 6), 199)?.leaves_out_zero() == true

  narrow = try interval(of(0, 100_000), of(20, 100_000), 329)
  expect narrow.ends() == (0, 0) and narrow.leaves_out_zero()
}

test "huge groups don't overflow" {
  control = of(1_000_000_000_000, 4_000_000_000_000)
  trial = of(3_000_000_000_000, 5_000_000_000_000)
  expect difference(control, trial) == 350 and ends(control, trial) == (350, 350)
}

// The counts are of those who acted and those who didn't, on each side.
test "each end is within half a tenth of the formula's" (a: u16, b: u16, c: u16, d: u16) {
  control = of(a, Int(a) + b)
  trial = of(c, Int(c) + d)
  if control.whole == 0 or trial.whole == 0 { return }

  m = F64(control.whole + 2)
  n = F64(trial.whole + 2)
  p = F64(control.part + 1) / m
  q = F64(trial.part + 1) / n
  margin = 1.96 * (p * (1.0 - p) / m + q * (1.0 - q) / n).sqrt()
  (low, high) = try ends(control, trial)
  expect (F64(low) - 1000.0 * max(q - p - margin, -1.0)).abs() < 0.500000001
  expect (F64(high) - 1000.0 * min(q - p + margin, 1.0)).abs() < 0.500000001
}
