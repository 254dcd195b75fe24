import ./fraction { Fraction }
import ./test_helpers { quantity }

fn ingredient(id: u32, used: Str) -> FormulaLine {
  :ingredient(IngredientLine { id, used: quantity(used) })
}

fn part_of(number: u8, used: Str) -> FormulaLine { :preparation(number, quantity(used)) }

fn preparation(lines: [FormulaLine], yields: [Str]) -> Preparation {
  Preparation { lines, yields: yields.map(quantity) }
}

// Each flat line's number and id, and how many times it goes into the product, in millionths.
fn scales(preparations: [Preparation], product: [FormulaLine]) -> List<(Int, Int, Int)> {
  recipe = Formula { preparations, product }.flatten()
  recipe.lines.map(line => {
    scale = Fraction(1_000_000, 1).times_count(line.multiplier).over_count(recipe.divisor)
    (line.number, line.id, scale.rounded(units.max_millionths) else panic("too large"))
  })
}

test "a formula with no preparations is a plain recipe" (lines: List<IngredientLine>) {
  formula = Formula { preparations: [], product: lines.map(line => FormulaLine.ingredient(line)) }
  expect formula.flatten() == Recipe(lines)
}

test "a line's share is its quantity over the yield of the same kind" {
  custard = preparation([ingredient(7, "1 g")], ["8 serving", "1.125 l", "2 lb"])
  (used, scale) = each(("4 oz", 125_000), ("225 ml", 200_000), ("12 serving", 1_500_000))
  expect scales([custard], [part_of(0, used)]) == [(0, 7, scale)]
}

test "shares multiply through stages and add up over uses, and every line keeps its number" {
  custard = preparation([ingredient(7, "1 l"), ingredient(8, "150 g")], ["1200 g", "1.125 l"])
  filling = preparation([part_of(0, "400 g"), ingredient(9, "300 g")], ["8 serving"])
  product = [part_of(1, "12 serving"), part_of(0, "225 ml"), ingredient(7, "1 g")]
  expect scales([custard, filling], product)
    == [(0, 7, 700_000), (1, 8, 700_000), (3, 9, 1_500_000), (6, 7, 1_000_000)]
}

test "a preparation that's reached in 7^31 ways is listed once" {
  var preparations: List<Preparation> = [preparation([ingredient(7, "100 g")], ["100 g"])]
  for number in 0..31 {
    preparations.push(preparation(List.filled(7, part_of(u8(number), "10 g")), ["70 g"]))
  }

  expect scales(preparations, [part_of(31, "100 g")]) == [(0, 7, 1_000_000)]
}
