fn sodium(cell: Str) -> Fact {
  known = parse("{header},sodium (mg)\n1,Salt,100 g,,,{cell}\n")
  (known.ingredients.get(1) else panic("it was just read")).facts[0]
}

test "a blank cell is unknown, and only the word zero is a verified zero" {
  expect sodium(each("", " ", "unknown")) == :unknown
  expect sodium("zero")
    == :known(Value { amount: :verified_zero, unit: :milligram, basis: hundred_grams })
  expect sodium(each("0", "0.0", "-0", "0 mg", "0 per 1 serving")) fails Mistake {
    line: 2,
    column: "sodium (mg)",
    problem: :unverified_zero,
  }
}

test "a serving weight or a density is either above zero or unknown" {
  expect parse_weight(each("", "unknown")) is none
  expect parse_weight(each("0", "0.0", "zero", "-1", "30 g")) fails :bad_number
}

test "a cell may have its own unit and basis" {
  serving = Quantity { amount: 1_000_000, unit: :serving }
  expect sodium("2 g per 1 serving")
    == :known(Value { amount: :measured(2_000_000), unit: :gram, basis: serving })
  expect sodium("zero per 1 serving")
    == :known(Value { amount: :verified_zero, unit: :milligram, basis: serving })
}

test "a trace has its column's unit and its row's basis, unless it gives its own" {
  word = each("trace", "Tr")
  serving = Quantity { amount: 1_000_000, unit: :serving }
  expect sodium(word) == :known(Value { amount: :trace, unit: :milligram, basis: hundred_grams })
  expect sodium("{word} g") == :known(Value { amount: :trace, unit: :gram, basis: hundred_grams })
  expect sodium("{word} per 1 serving")
    == :known(Value { amount: :trace, unit: :milligram, basis: serving })
  expect sodium(" {word} g per 1 serving ")
    == :known(Value { amount: :trace, unit: :gram, basis: serving })
}

test "a trace has only two spellings, and a limit isn't one" {
  expect sodium(each("TRACE", "Trace", "traces", "tr", "TR", "Tr.", "<0.5")) fails Mistake {
    problem: :bad_value,
    ..,
  }

  expect sodium(each("2 trace", "trace 2", "Tr kcal")) fails Mistake { problem: :wrong_unit, .. }
}

test "a trace can't be a serving weight, a density or the amount of a basis" {
  word = each("trace", "Tr")
  expect parse_weight(word) fails :bad_number
  expect parse("{header}\n1,a,{word} g,,\n") fails Mistake { problem: :bad_basis, .. }
  expect sodium("{each("5", "trace")} per {word} g") fails Mistake { problem: :bad_basis, .. }
}

test "a value that can't be read exactly is a mistake" {
  expect sodium(each("traces", "<5", "-", "n/a", "5mg", "1 mg each")) fails Mistake {
    problem: :bad_value,
    ..,
  }

  expect sodium(each("-1", "0.0000001", "1000000001")) fails Mistake { problem: :bad_number, .. }
  expect sodium(each("5 kcal", "5 IU", "5 ml", "5 MG")) fails Mistake { problem: :wrong_unit, .. }
  expect sodium(each("5 per serving", "5 per 0 g", "5 per 1 kcal")) fails Mistake {
    problem: :bad_basis,
    ..,
  }
}

test "other cells keep their no-break spaces" {
  known = parse("{header}\n1,\u{a0}Sea\u{a0}salt,100 g,,\n")
  expect known.ingredients[1].name == "\u{a0}Sea\u{a0}salt"
  expect sodium(each("5\u{a0}mg", "\u{a0}", "zero\u{a0}")) fails Mistake { problem: :bad_value, .. }
  expect parse("{header}\n1,a,100\u{a0}g,,\n") fails Mistake { problem: :bad_basis, .. }
}
