const header = "id,name,basis,serving_g,density_g_per_ml"
const hundred_grams = Quantity { amount: 100_000_000, unit: :gram }

test "ingredients are read by their columns' names" {
  known = parse("""
    name,fat (total) (g),id,density_g_per_ml,serving_g,basis
    "Flour, white",1.5, 7,unknown,30,100 g
    """)
  expect known.nutrients == ["fat (total)"]
  expect known.ingredients.get(7) == Ingredient {
    name: "Flour, white",
    search_key: "flour, white",
    weights: Weights { serving: 30_000_000, density: none },
    facts: [:known(Value { amount: :measured(1_500_000), unit: :gram, basis: hundred_grams })],
  }
}

test "a cell stays with its column and its row, wherever the fixed columns are" {
  file = """
    fat (g),id,salt (mg),name,basis,energy (kJ),density_g_per_ml,serving_g,iron (mcg)
    ,2,zero,"Two, quoted",100 g,5,,,unknown

    7,1,,One,1 l,unknown,,,zero
    """
  text = each("", "\u{feff}") + file.replace("\n", each("\n", "\r\n"))
  known = parse(text)
  liter = Quantity { amount: 1_000_000, unit: :liter }
  expect known.nutrients == ["fat", "salt", "energy", "iron"]
  expect known.ingredients.keys() == [2, 1]
  expect known.ingredients[2].facts == [
    :unknown,
    :known(Value { amount: :verified_zero, unit: :milligram, basis: hundred_grams }),
    :known(Value { amount: :measured(5_000_000), unit: :kilojoule, basis: hundred_grams }),
    :unknown,
  ]
  expect known.ingredients[1].facts == [
    :known(Value { amount: :measured(7_000_000), unit: :gram, basis: liter }),
    :unknown,
    :unknown,
    :known(Value { amount: :verified_zero, unit: :microgram, basis: liter }),
  ]
}

test "a mistake in a row is reported with its line and column" {
  expect parse("{header}\n1,a,1 g,,\n1,b,1 g,,\n") fails Mistake {
    line: 3,
    column: "id",
    problem: :repeated_id,
  }

  expect parse("{header}\n{each("", "-1", "x", "4294967296")},a,1 g,,\n") fails Mistake {
    line: 2,
    column: "id",
    problem: :bad_id,
  }

  expect parse("{header}\n1,{"a".repeat(each(0, 256))},1 g,,\n") fails Mistake {
    line: 2,
    column: "name",
    problem: :bad_name,
  }

  expect parse("{header}\n1,a,,,\n") fails Mistake { line: 2, column: "basis", problem: :bad_basis }
  expect parse("{header}\n1,a,1 g,0,\n") fails Mistake {
    line: 2,
    column: "serving_g",
    problem: :bad_number,
  }

  expect parse("{header},fat (g)\n1,a,1 g,,\n") fails csv.ParseError {
    line: 2,
    kind: :wrong_cell_count,
  }
}

// Most cuts in these cells leave something else that's valid, such as a smaller number.
const last_cells: [Str] = ["38758", "1.25", "12 g", "12 per 10 l", "12 g per 1 lb", "\"450\""]

test "wherever a file is cut, it's refused or gives only ingredients that the whole file has" {
  rows = [
    "{header},sodium (mg)",
    "1,Crème,100 g,,,{last_cells[each(0..last_cells.size)]}",
    "",
    "2,\"Salt, sea\",100 g,,,zero\n",
  ]
  file = rows.join("\n").replace("\n", each("\n", "\r\n"))
  whole = parse(decode(file))
  for size in 0..file.size {
    part = parse(decode(file.bytes[..size])) catch _ { continue }
    expect part.ingredients.all((id, ingredient) => whole.ingredients.get(id) == ingredient)
    expect part.nutrients == whole.nutrients
  }
}
