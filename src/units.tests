test "a number is read exactly, or not at all" {
  expect parse_number("0.000001") == 1
  expect parse_number("12.5") == 12_500_000
  expect parse_number("1000000000") == max_millionths
  expect parse_number(
    each("", "0", "-1", "0.0000001", "1.0000005", "1000000000.000001", "1,5", "NaN")
  ) is none
}

test "a quantity needs a unit of food" {
  expect parse_quantity("100 g") == Quantity { amount: 100_000_000, unit: :gram }
  expect parse_quantity(each("100", "g", "0 g", "100 kcal", "1 Mg", "1 cup", "1 g g")) is none
}

test "each unit has its own symbol and code" {
  unit = each(Unit.all)
  expect from_symbol(unit.symbol) == unit
  expect from_code(unit.code) == unit
}
