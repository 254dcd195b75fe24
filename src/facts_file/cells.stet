// What each kind of cell may say.
part of facts_file

fn parse_id(cell: Str) -> IngredientId {
  u32.of(cell.parse_digits(10) else fail Problem.bad_id) else fail Problem.bad_id
}

fn parse_name(cell: Str) -> Name { Name.of(cell) else fail Problem.bad_name }

fn parse_basis(text: Str) -> Quantity { units.parse_quantity(text) else fail Problem.bad_basis }

fn is_unknown(cell: Str) -> Bool { cell == "" or cell == "unknown" }

fn parse_weight(cell: Str) -> Millionths? {
  claim if succeeds { spells_weight(cell, result) }
  claim every weight: Millionths? {
    if spells_weight(cell, weight) { succeeds }
  }

  if is_unknown(cell) { return none }
  some(units.parse_number(cell) else fail Problem.bad_number)
}

// A cell has its column's unit and its row's basis, unless it gives its own.
fn parse_fact(cell: Str, column_unit: NutrientUnit, row_basis: Quantity) -> Fact {
  // These two are the whole contract. A cell is read as just what it says, and one that README.md
  // allows is never refused.
  claim if succeeds { spells_fact(cell, result, column_unit, row_basis) }
  claim every fact: Fact {
    if spells_fact(cell, fact, column_unit, row_basis) { succeeds }
  }

  // These cross-checks would catch a slip in `spells_fact`. A cell that says nothing never becomes
  // a value, and nor does a plain 0.
  claim if cell == "" or cell == "unknown" { succeeds and result is :unknown }
  claim if cell == "0" { fails }

  if is_unknown(cell) { return :unknown }
  (value, own_basis) = cell.cut_text(" per ")
  (amount, unit) = match value.words().list() {
    [number] => (parse_amount(number), column_unit)
    [number, symbol] => (parse_amount(number), parse_unit(symbol, column_unit))
    else => fail Problem.bad_value
  }

  basis = if own_basis is some(text) { parse_basis(text) } else { row_basis }
  :known(Value { amount, unit, basis })
}

fn parse_amount(word: Str) -> Amount {
  if word == "zero" { return :verified_zero }
  if word == "trace" or word == "Tr" { return :trace }
  if units.parse_number(word) is some(number) { return :measured(number) }

  // Exports often write 0 for a value that nobody measured, so the operator has to say which it is.
  fail match word.to_float() {
    some(number) if number == 0.0 => Problem.unverified_zero
    some(_) => Problem.bad_number
    none => Problem.bad_value
  }
}

fn parse_unit(symbol: Str, column_unit: NutrientUnit) -> NutrientUnit {
  unit = units.from_symbol(symbol) else fail Problem.wrong_unit
  if unit.dimension != column_unit.dimension { fail Problem.wrong_unit }
  unit
}

// ## The format that the claims state, from README.md

spec fn spells_weight(cell: Str, weight: Millionths?) -> Bool {
  grams = weight else return cell == "" or cell == "unknown"
  spells_number(cell, grams)
}

spec fn spells_fact(cell: Str, fact: Fact, column_unit: NutrientUnit, row_basis: Quantity) -> Bool {
  if cell == "" or cell == "unknown" { return fact is :unknown }
  :known(value) = fact else return false
  (before_per, after_per) = cell.cut_text(" per ")
  words = before_per.words().list()
  1 <= words.size <= 2
    and spells_amount(words[0], value.amount)
    and (if words.size == 1 { value.unit == column_unit } else { words[1] == value.unit.symbol })
    and value.unit.dimension == column_unit.dimension
    and if after_per is some(text) {
      spells_quantity(text, value.basis)
    } else {
      value.basis == row_basis
    }
}

spec fn spells_amount(word: Str, amount: Amount) -> Bool {
  match amount {
    :verified_zero => word == "zero"
    :trace => word == "trace" or word == "Tr"
    :measured(millionths) => word is not "zero" | "trace" | "Tr" and spells_number(word, millionths)
  }
}
