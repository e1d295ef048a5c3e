// These tests call the real C code, and pin down its faults as well as what it gets right.

test "the old check passes a plan with nothing to mix" {
  expect OldCheck.is_clean([], 300, 100)
  expect OldCheck.is_clean([600_000], 300, 100)
}

test "the old check finds carriers that are too close" {
  expect not OldCheck.is_clean([600_000, 600_200], 300, 100)
  expect OldCheck.is_clean([600_000, 600_300], 300, 100)
}

test "the old check finds the strays of a pair" {
  expect not OldCheck.is_clean([600_000, 601_000, 602_000], 300, 100)
  expect not OldCheck.is_clean([180_000, 470_000, 650_000], 300, 100)
  expect not OldCheck.is_clean([180_000, 470_000, 830_000], 300, 100)
}

test "the old check misses a triple: 601 + 603 - 600 = 604" {
  expect OldCheck.is_clean([600_000, 601_000, 603_000, 604_000], 300, 100)
}

test "the old check's rounding hides an exact hit: 2 x 601.040 - 600.000 = 602.080" {
  expect OldCheck.is_clean([600_000, 601_040, 602_080], 300, 100)
}

test "the old check's rounding invents a hit: 2 x 600.960 - 600.040 is 160 kHz from 602.040" {
  expect not OldCheck.is_clean([600_040, 600_960, 602_040], 300, 100)
}
