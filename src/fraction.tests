test "thirds add up to exactly one" {
  third = Fraction(1, 3)
  expect third.plus(third).plus(third).times(Fraction(1_000_000, 1)).rounded(1_000_000) == 1_000_000
}

test "a half rounds up, and the limit applies after rounding" {
  expect Fraction(1, 2).rounded(9) == 1
  expect Fraction(5, 2).rounded(9) == 3
  expect Fraction(949, 100).rounded(9) == 9
  expect Fraction(950, 100).rounded(9) is none
  expect Fraction(1 << 100, 1).rounded(9) is none
}
