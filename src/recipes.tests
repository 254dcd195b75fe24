import ./facts_file
import ./test_helpers { quantity }
import ./totals { Culprit, Gaps }

// No two figures are the same, so a line that was given another's would change the total.
const pantry = """
  id,name,basis,serving_g,density_g_per_ml,fat (g),salt (g)
  1,Oil,100 g,14,0.9,99,zero
  2,Cream,100 g,15,,35,0.1
  3,Stock,100 g,,1.1,,0.7
  """

fn total_of(recipe: [(IngredientId, Str)], nutrient: Str) -> Total {
  known = facts_file.parse(pantry)
  lines = recipe.map(((id, used)) => IngredientLine { id, used: quantity(used) })
  resolve(known, Recipe(lines)).total(nutrient, :gram, :whole_recipe)
}

test "each line has its own amount, weights and value" {
  recipe: List<(IngredientId, Str)> = [(2, "2 serving"), (1, "10 ml"), (1, "1 serving")]
  expect total_of(recipe, "fat") == :measured(33_270_000)  // 10.5 + 8.91 + 13.86
  expect total_of(recipe, "salt") == :measured(30_000)
}

test "a line can't borrow a figure from the line beside it" {
  expect total_of([(1, "1 ml"), (2, "1 ml"), (2, "1 serving"), (3, "1 serving")], "salt")
    == :refused([
      Culprit { number: 1, id: 2, gaps: Gaps { density: true } },
      Culprit { number: 3, id: 3, gaps: Gaps { serving_weight: true } },
    ])
}

test "a nutrient's name has to match exactly" {
  expect total_of([(1, "1 g")], each("Fat", "fat ", "fa", "fat (g)"))
    == :refused([Culprit { number: 0, id: 1, gaps: Gaps { value: true } }])
}
