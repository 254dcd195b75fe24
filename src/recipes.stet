// Matches a client's recipe with the catalog.
import big { Nat }
import ./catalog { Catalog, Fact, Ingredient, IngredientId }
import ./totals { Basis, Part, Total }
import ./units { NutrientUnit, Quantity }

// A line as the client sent it.
pub data Line { id: IngredientId, used: Quantity }

// A line that's used once in each of `batches`. `number` is its place in the request, from 0.
pub data ScaledLine { number: Size, id: IngredientId, used: Quantity, batches: Nat }

// Together the lines make `batches` of the product. Scaling them by whole numbers, and dividing
// once at the end, keeps the denominator of an exact sum short.
pub data Recipe { lines: List<ScaledLine>, batches: Nat } where not batches.is_zero()

// One batch of these lines.
pub fn Recipe.new(lines: [Line]) -> Recipe {
  claim is_unscaled(result, lines)

  Recipe {
    lines: List.filled_by(lines.size, number => ScaledLine {
      number,
      id: lines[number].id,
      used: lines[number].used,
      batches: totals.one_batch,
    }),
    batches: totals.one_batch,
  }
}

pub spec fn is_unscaled(recipe: Recipe, lines: [Line]) -> Bool {
  recipe.batches.value() == 1
    and recipe.lines.size == lines.size
    and every at, line in recipe.lines {
      line.number == at
        and line.id == lines[at].id
        and line.used == lines[at].used
        and line.batches.value() == 1
    }
}

// A line whose ingredient was found.
pub data Item { line: read ScaledLine, ingredient: read Ingredient }

// Each id is listed once, in the recipe's order.
pub data MissingIngredients { ids: List<IngredientId> }

pub fn resolve(known: Catalog, lines: [ScaledLine]) -> List<Item> fails MissingIngredients {
  claim succeeds == every line in lines { known.ingredients.has(line.id) }

  // No line is dropped, or given another's ingredient.
  claim if succeeds { are_resolved(result, lines, known) }
  claim if fails problem { are_the_missing(problem.ids, lines, known) }

  var items = List<Item>(), missing = List<IngredientId>()
  for at, line in lines {
    invariant if missing.is_empty() { are_resolved(items, lines[..at], known) }

    match known.ingredients.get(line.id) {
      some(ingredient) => items.push(Item { line, ingredient })
      none => missing.push_unique(line.id)
    }
  }

  if not missing.is_empty() { fail MissingIngredients { ids: missing } }
  items
}

pub spec fn are_resolved(items: [Item], lines: [ScaledLine], known: Catalog) -> Bool {
  items.size == lines.size and every at, line in lines {
    items[at].line == line
      and known.ingredients.get(line.id) is some(ingredient)
      and items[at].ingredient == ingredient
  }
}

pub spec fn are_the_missing(ids: [IngredientId], lines: [ScaledLine], known: Catalog) -> Bool {
  (every line in lines { known.ingredients.has(line.id) or ids.has(line.id) }) and every id in ids {
    not known.ingredients.has(id) and lines.any(line => line.id == id)
  }
}

// A nutrient that the operator's file doesn't have is unknown in every ingredient.
pub fn total(
  known: Catalog,
  items: [Item],
  batches: Nat,
  nutrient: Str,
  unit: NutrientUnit,
  basis: Basis,
) -> Total {
  // There's a total only if the catalog has this nutrient's value for every ingredient.
  claim result is :refused(_) or any at, name in known.nutrients {
    name == nutrient and every item in items { item.ingredient.facts.get(at) is some(:known(_)) }
  }

  // It's the right total or refusal for these lines, with their own amounts, weights and values.
  claim is_total_of(result, known, items, batches, nutrient, unit, basis)

  column = known.nutrients.find_where(name => name == nutrient)
  parts = items.map(item => Part {
    used: item.line.used,
    batches: item.line.batches,
    weights: item.ingredient.weights,
    fact: if column is some(at) { item.ingredient.facts[at] } else { Fact.unknown },
  })

  totals.total(parts, unit, basis, batches)
}

// ## The rules that the claims state

pub spec fn is_total_of(
  answer: Total,
  known: Catalog,
  items: [Item],
  batches: Nat,
  nutrient: Str,
  unit: NutrientUnit,
  basis: Basis,
) -> Bool {
  totals.is_total_of(
    answer,
    items.map(item => part_for(item, known, nutrient)),
    unit,
    basis,
    batches,
  )
}

spec fn part_for(item: Item, known: Catalog, nutrient: Str) -> Part {
  Part {
    used: item.line.used,
    batches: item.line.batches,
    weights: item.ingredient.weights,
    fact: known.fact(item.ingredient, nutrient),
  }
}
