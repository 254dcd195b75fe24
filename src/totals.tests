import ./test_helpers { quantity }

// Every line here has the same ingredient. `total_of` gives each its number.
const id: IngredientId = 7

fn line_of(used: Str, fact: Fact) -> NutrientLine {
  weights = Weights { serving: none, density: none }
  NutrientLine { number: 0, id, used: quantity(used), multiplier: fraction.one, weights, fact }
}

fn measured(used: Str, amount: Str, unit: NutrientUnit, per: Str) -> NutrientLine {
  millionths = units.parse_number(amount) else panic("not a number")
  line_of(used, :known(Value { amount: :measured(millionths), unit, basis: quantity(per) }))
}

fn zero(used: Str, per: Str) -> NutrientLine {
  line_of(used, :known(Value { amount: :verified_zero, unit: :gram, basis: quantity(per) }))
}

fn trace_in(used: Str, per: Str) -> NutrientLine {
  line_of(used, :known(Value { amount: :trace, unit: :gram, basis: quantity(per) }))
}

fn unknown(used: Str) -> NutrientLine { line_of(used, :unknown) }

fn portion(size: Str, of: Str) -> Basis {
  :portion(Portion { size: quantity(size), made: quantity(of) })
}

fn total_of(
  lines: [NutrientLine],
  unit: NutrientUnit,
  basis: Basis = :whole_recipe,
  divisor: Nat = fraction.one,
) -> Total {
  numbered = List.filled_by(lines.size, number => NutrientLine { ..lines[number], number })
  total(numbered, unit, basis, divisor)
}

test "values in different units and on different bases are converted before they're added" {
  lines = [
    measured("0.5 kg", "2", :milligram, per: "100 g"),
    measured("1 l", "0.044", :gram, per: "100 ml"),
    NutrientLine {
      ..measured("5 g", "900000", :microgram, per: "1 serving"),
      weights: Weights { serving: 10_000_000, density: none },
    },
  ]
  expect total_of(lines, :milligram) == :measured(900_000_000)
  expect total_of(lines, :gram) == :measured(900_000)
  expect total_of([measured("100 g", "1", :kilocalorie, per: "100 g")], :kilojoule)
    == :measured(4_184_000)
}

test "verified zeros add up" {
  none_in_it = zero("1 kg", per: "100 g")
  expect total_of([none_in_it, none_in_it], :gram) == :verified_zero
  expect total_of([none_in_it, measured("100 g", "3", :gram, per: "100 g")], :gram)
    == :measured(3_000_000)
}

test "a verified zero needs no serving weight or density, but its unit has to convert" {
  line = zero(each("20 g", "1 l", "2 serving"), per: each("100 g", "100 ml", "1 serving"))
  expect total_of([line], :milligram) == :verified_zero
  expect total_of([line, measured("50 g", "3", :gram, per: "100 g")], :gram) == :measured(1_500_000)
  expect total_of([line], :kilocalorie)
    == :refused([Culprit { number: 0, id, gaps: Gaps { matching_unit: true } }])
}

test "a trace adds nothing and needs no weights, but isn't a verified zero" {
  used = each("20 g", "1 l", "2 serving", "1000000000 kg")
  line = trace_in(used, per: each("0.000001 mcg", "100 ml", "1 serving"))
  expect total_of([line], :microgram) == :measured(0)
  expect total_of([zero("1 g", per: "1 g"), line], :gram) == :measured(0)
  expect total_of([line, measured("50 g", "3", :gram, per: "100 g")], :gram) == :measured(1_500_000)
  expect total_of([line, unknown("1 g")], :gram)
    == :refused([Culprit { number: 1, id, gaps: Gaps { value: true } }])
  expect total_of([line], :kilocalorie)
    == :refused([Culprit { number: 0, id, gaps: Gaps { matching_unit: true } }])
}

test "one more line with a trace never changes the number in a total" (
  lines: List<NutrientLine>,
  extra: NutrientLine,
  unit: NutrientUnit,
  per: Quantity,
  basis: Basis,
) {
  usable = lines.filter(line => line.gaps(unit) == Gaps {})
  if usable.is_empty() { return }
  traced = NutrientLine { ..extra, fact: :known(Value { amount: :trace, unit, basis: per }) }
  without = total_of(usable, unit, basis)
  expected = if without is :verified_zero { Total.measured(0) } else { without }
  expect total_of(usable + [traced], unit, basis) == expected
}

test "every unknown is named, however little of it is used" {
  expect total_of([unknown("0.000001 mcg"), zero("1 g", per: "1 g"), unknown("1 kg")], :gram)
    == :refused([
      Culprit { number: 0, id, gaps: Gaps { value: true } },
      Culprit { number: 2, id, gaps: Gaps { value: true } },
    ])
}

test "a refusal says all that each line lacks" {
  lines = [
    measured("1 g", "1", :gram, per: "1 serving"),
    measured("1 ml", "1", :gram, per: "100 g"),
    measured("1 ml", "1", :gram, per: "1 serving"),
    measured("1 g", "1", :international, per: "1 g"),
  ]
  expect total_of(lines, :gram) == :refused([
    Culprit { number: 0, id, gaps: Gaps { serving_weight: true } },
    Culprit { number: 1, id, gaps: Gaps { density: true } },
    Culprit { number: 2, id, gaps: Gaps { serving_weight: true, density: true } },
    Culprit { number: 3, id, gaps: Gaps { matching_unit: true } },
  ])
}

test "only the sum is rounded, and a tiny amount isn't called a verified zero" {
  third_of_a_step = measured("1 g", "0.000001", :gram, per: "3 g")
  expect total_of([third_of_a_step], :gram) == :measured(0)
  expect total_of([third_of_a_step, third_of_a_step], :gram) == :measured(1)
}

test "a portion has its share of the exact total" {
  lines = [measured("1 g", "1", :gram, per: "3 g")]
  expect total_of(lines, :gram, portion("1 serving", of: "2 serving")) == :measured(166_667)
  expect total_of(lines, :gram, portion("100 g", of: "0.5 kg")) == :measured(66_667)
  expect total_of(lines, :gram, portion("3 l", of: "1 ml")) == :measured(1_000_000_000)
}

test "each line counts as often as its multiplier says, and only their sum is divided" {
  gram = measured("1 g", "1", :gram, per: "1 g")
  lines = [NutrientLine { ..gram, multiplier: Nat.from_u64(4) }, gram]
  expect total_of(lines, :gram, divisor: Nat.from_u64(3)) == :measured(1_666_667)
  expect total_of(lines, :gram, portion("3 g", of: "5 g"), Nat.from_u64(3)) == :measured(1_000_000)

  // Only the total can be too large.
  many = Nat.from_u64(10).pow(100)
  expect total_of([NutrientLine { ..gram, multiplier: many }], :gram, divisor: many)
    == :measured(1_000_000)
}

test "a total over a billion units is too large" {
  most = measured("1 g", "1000000000", :gram, per: "1 g")
  expect total_of([most], :gram) == :measured(units.max_millionths)
  expect total_of([most, measured("1 g", "0.000001", :gram, per: "1 g")], :gram) == :too_large
}

test "the order of the lines doesn't change a total" (
  lines: List<NutrientLine>,
  unit: NutrientUnit,
) {
  usable = lines.filter(line => line.gaps(unit) == Gaps {})
  if usable.is_empty() { return }
  expect total_of(usable, unit) is not :refused(_)
  expect total_of(usable, unit) == total_of(usable.reversed(), unit)
}
