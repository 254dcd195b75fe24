import ./test_helpers { quantity }

const no_weights = Weights { serving: none, density: none }

fn measured(used: Str, amount: Str, unit: NutrientUnit, per: Str) -> NutrientLine {
  millionths = units.parse_number(amount) else panic("not a number")
  fact = Fact.known(Value { amount: :measured(millionths), unit, basis: quantity(per) })
  NutrientLine { used: quantity(used), weights: no_weights, fact }
}

fn zero(used: Str, per: Str) -> NutrientLine {
  fact = Fact.known(Value { amount: :verified_zero, unit: :gram, basis: quantity(per) })
  NutrientLine { used: quantity(used), weights: no_weights, fact }
}

fn trace_in(used: Str, per: Str) -> NutrientLine {
  fact = Fact.known(Value { amount: :trace, unit: :gram, basis: quantity(per) })
  NutrientLine { used: quantity(used), weights: no_weights, fact }
}

fn portion(size: Str, of: Str) -> Basis {
  :portion(Portion { size: quantity(size), made: quantity(of) })
}

fn unknown(used: Str) -> NutrientLine {
  NutrientLine { used: quantity(used), weights: no_weights, fact: :unknown }
}

test "values in different units and on different bases are converted before they're added" {
  lines = [
    measured("0.5 kg", "2", :milligram, per: "100 g"),
    measured("1 l", "0.044", :gram, per: "100 ml"),
    NutrientLine {
      ..measured("5 g", "900000", :microgram, per: "1 serving"),
      weights: Weights { serving: 10_000_000, density: none },
    },
  ]
  expect total(lines, :milligram) == :measured(900_000_000)
  expect total(lines, :gram) == :measured(900_000)
  expect total([measured("100 g", "1", :kilocalorie, per: "100 g")], :kilojoule)
    == :measured(4_184_000)
}

test "verified zeros add up" {
  none_in_it = zero("1 kg", per: "100 g")
  expect total([none_in_it, none_in_it], :gram) == :verified_zero
  expect total([none_in_it, measured("100 g", "3", :gram, per: "100 g")], :gram)
    == :measured(3_000_000)
}

test "a verified zero needs no serving weight or density, but its unit has to convert" {
  line = zero(each("20 g", "1 l", "2 serving"), per: each("100 g", "100 ml", "1 serving"))
  expect total([line], :milligram) == :verified_zero
  expect total([line, measured("50 g", "3", :gram, per: "100 g")], :gram) == :measured(1_500_000)
  expect total([line], :kilocalorie)
    == :refused([Culprit { line: 0, gaps: Gaps { matching_unit: true } }])
}

test "a trace adds nothing and needs no weights, but isn't a verified zero" {
  used = each("20 g", "1 l", "2 serving", "1000000000 kg")
  line = trace_in(used, per: each("0.000001 mcg", "100 ml", "1 serving"))
  expect total([line], :microgram) == :measured(0)
  expect total([zero("1 g", per: "1 g"), line], :gram) == :measured(0)
  expect total([line, measured("50 g", "3", :gram, per: "100 g")], :gram) == :measured(1_500_000)
  expect total([line, unknown("1 g")], :gram)
    == :refused([Culprit { line: 1, gaps: Gaps { value: true } }])
  expect total([line], :kilocalorie)
    == :refused([Culprit { line: 0, gaps: Gaps { matching_unit: true } }])
}

test "one more line with a trace never changes the number in a total" (
  lines: List<NutrientLine>,
  extra: NutrientLine,
  unit: NutrientUnit,
  per: Quantity,
  basis: Basis,
) {
  usable = lines.filter(line => line.gaps(unit) == Gaps {})
  if usable.is_empty() { return }
  traced = NutrientLine { ..extra, fact: :known(Value { amount: :trace, unit, basis: per }) }
  without = total(usable, unit, basis)
  expected = if without is :verified_zero { Total.measured(0) } else { without }
  expect total(usable + [traced], unit, basis) == expected
}

test "every unknown is named, however little of it is used" {
  expect total([unknown("0.000001 mcg"), zero("1 g", per: "1 g"), unknown("1 kg")], :gram)
    == :refused([
      Culprit { line: 0, gaps: Gaps { value: true } },
      Culprit { line: 2, gaps: Gaps { value: true } },
    ])
}

test "a refusal says all that each line lacks" {
  lines = [
    measured("1 g", "1", :gram, per: "1 serving"),
    measured("1 ml", "1", :gram, per: "100 g"),
    measured("1 ml", "1", :gram, per: "1 serving"),
    measured("1 g", "1", :international, per: "1 g"),
  ]
  expect total(lines, :gram) == :refused([
    Culprit { line: 0, gaps: Gaps { serving_weight: true } },
    Culprit { line: 1, gaps: Gaps { density: true } },
    Culprit { line: 2, gaps: Gaps { serving_weight: true, density: true } },
    Culprit { line: 3, gaps: Gaps { matching_unit: true } },
  ])
}

test "only the sum is rounded, and a tiny amount isn't called a verified zero" {
  third_of_a_step = measured("1 g", "0.000001", :gram, per: "3 g")
  expect total([third_of_a_step], :gram) == :measured(0)
  expect total([third_of_a_step, third_of_a_step], :gram) == :measured(1)
}

test "a portion has its share of the exact total" {
  lines = [measured("1 g", "1", :gram, per: "3 g")]
  expect total(lines, :gram, portion("1 serving", of: "2 serving")) == :measured(166_667)
  expect total(lines, :gram, portion("100 g", of: "0.5 kg")) == :measured(66_667)
  expect total(lines, :gram, portion("3 l", of: "1 ml")) == :measured(1_000_000_000)
}

test "each line counts as often as its multiplier says, and only their sum is divided" {
  gram = measured("1 g", "1", :gram, per: "1 g")
  lines = [NutrientLine { ..gram, multiplier: Nat.from_u64(4) }, gram]
  expect total(lines, :gram, divisor: Nat.from_u64(3)) == :measured(1_666_667)
  expect total(lines, :gram, portion("3 g", of: "5 g"), Nat.from_u64(3)) == :measured(1_000_000)

  // Only the total can be too large.
  many = Nat.from_u64(10).pow(100)
  expect total([NutrientLine { ..gram, multiplier: many }], :gram, divisor: many)
    == :measured(1_000_000)
}

test "a total over a billion units is too large" {
  most = measured("1 g", "1000000000", :gram, per: "1 g")
  expect total([most], :gram) == :measured(units.max_millionths)
  expect total([most, measured("1 g", "0.000001", :gram, per: "1 g")], :gram) == :too_large
}

test "the order of the lines doesn't change a total" (
  lines: List<NutrientLine>,
  unit: NutrientUnit,
) {
  usable = lines.filter(line => line.gaps(unit) == Gaps {})
  if usable.is_empty() { return }
  expect total(usable, unit) is not :refused(_)
  expect total(usable, unit) == total(usable.reversed(), unit)
}
