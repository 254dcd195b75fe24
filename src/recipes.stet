// Matches a client's recipe with the catalog.
import ./catalog { Catalog, Fact, Ingredient, IngredientId }
import ./totals { Basis, Part, Total }
import ./units { NutrientUnit, Quantity }

// A line as the client sent it.
pub data Line { id: IngredientId, used: Quantity }

// A line whose ingredient was found.
pub data Item { id: IngredientId, used: Quantity, ingredient: read Ingredient }

// Each id is listed once, in the recipe's order.
pub data MissingIngredients { ids: List<IngredientId> }

pub fn resolve(known: Catalog, lines: [Line]) -> List<Item> fails MissingIngredients {
  var items = List<Item>(), missing = List<IngredientId>()
  for line in lines {
    match known.ingredients.get(line.id) {
      some(ingredient) => items.push(Item { id: line.id, used: line.used, ingredient })
      none => missing.push_unique(line.id)
    }
  }

  if not missing.is_empty() { fail MissingIngredients { ids: missing } }
  items
}

// A nutrient that the operator's file doesn't have is unknown in every ingredient.
pub fn total(
  known: Catalog,
  items: [Item],
  nutrient: Str,
  unit: NutrientUnit,
  basis: Basis,
) -> Total {
  column = known.nutrients.find_where(name => name == nutrient)
  parts = items.map(item => Part {
    used: item.used,
    weights: item.ingredient.weights,
    fact: if column is some(at) { item.ingredient.facts[at] } else { Fact.unknown },
  })

  totals.total(parts, unit, basis)
}
