import ./test_helpers { quantity }

const nothing_known = Weights { serving: none, density: none }
const serving_only = Weights { serving: 30_000_000, density: none }
const density_only = Weights { serving: none, density: 1_500_000 }
const both_known = Weights { serving: 30_000_000, density: 1_500_000 }

// How many of `basis` there are in `used`, in millionths.
fn times(used: Str, basis: Str, weights: Weights) -> Int? {
  exact = try ratio(quantity(used), quantity(basis), weights)
  some(exact.times(Fraction(1_000_000, 1)).rounded(units.max_millionths) else panic("too large"))
}

test "units of one dimension convert with no serving weight or density" {
  expect times("1 lb", "1 oz", nothing_known) == 16_000_000
  expect times("1 lb", "1 g", nothing_known) == 453_592_370
  expect times("0.25 kg", "100 g", nothing_known) == 2_500_000
  expect times("1 l", "100 ml", nothing_known) == 10_000_000
  expect times("3 serving", "2 serving", nothing_known) == 1_500_000
}

test "servings and volumes convert through their weight" {
  expect times("2 serving", "100 g", serving_only) == 600_000
  expect times("45 g", "1 serving", serving_only) == 1_500_000
  expect times("1 l", "100 g", density_only) == 15_000_000
  expect times("300 g", "100 ml", density_only) == 2_000_000
  expect times("100 ml", "1 serving", both_known) == 5_000_000
}

test "a conversion that needs a missing figure is refused, in either direction" {
  (a, b, weights) = each(
    ("1 serving", "1 g", density_only),
    ("1 ml", "1 g", serving_only),
    ("1 ml", "1 serving", serving_only),
    ("1 ml", "1 serving", density_only),
  )
  expect times(a, b, weights) is none
  expect times(b, a, weights) is none
}

test "the largest quantities don't overflow" {
  heaviest = Weights { serving: units.max_millionths, density: units.max_millionths }
  expect times("1000000000 l", "1000000000 serving", heaviest) == 1_000_000_000
}
