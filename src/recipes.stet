// Matches a client's recipe with the catalog.
//
// A line takes these forms on its way from a request to a total:
// 1. An `IngredientLine` is what the client sent. A formula has `FormulaLine`s, each of which is
//    either that or a use of a preparation.
// 2. A `ScaledLine` adds its number in the request, and how many times it counts. `Recipe.new`
//    makes these from a plain recipe, and `Formula.flatten` from a formula. Only `flatten` needs a
//    `StagedLine`, which says what preparation a line is in.
// 3. A `ResolvedLine` adds its ingredient, which `resolve` finds once for the whole request.
// 4. A `NutrientLine` has just what one nutrient's total needs. `total` makes these for each
//    nutrient.
import big { Nat }
import ./catalog { Catalog, Fact, Ingredient, IngredientId }
import ./fraction
import ./totals { Basis, NutrientLine, Total }
import ./units { NutrientUnit, Quantity }

pub data IngredientLine { id: IngredientId, used: Quantity }

// `number` counts from 0 through all the request's lines, including those that use preparations.
pub data ScaledLine { number: Size, id: IngredientId, used: Quantity, multiplier: Nat }

// The food is each line times its multiplier, all over `divisor`. Scaling by whole numbers, and
// dividing once at the end, keeps the denominator of an exact sum short.
pub data Recipe { lines: List<ScaledLine>, divisor: Nat } where not divisor.is_zero()

// Each line counts once.
pub fn Recipe.new(lines: [IngredientLine]) -> Recipe {
  claim is_unscaled(result, lines)

  Recipe {
    lines: List.filled_by(lines.size, number => ScaledLine {
      number,
      id: lines[number].id,
      used: lines[number].used,
      multiplier: fraction.one,
    }),
    divisor: fraction.one,
  }
}

pub data ResolvedLine { scaled: read ScaledLine, ingredient: read Ingredient }

// A recipe whose ingredients were all found in `known`.
pub data ResolvedRecipe { known: read Catalog, lines: List<ResolvedLine>, divisor: read Nat }

// Each id is listed once, in the recipe's order.
pub data MissingIngredients { ids: List<IngredientId> }

pub fn resolve(known: Catalog, recipe: Recipe) -> ResolvedRecipe fails MissingIngredients {
  claim succeeds == every line in recipe.lines { known.ingredients.has(line.id) }
  claim if succeeds { is_resolved(result, recipe, known) }
  claim if fails problem { are_the_missing(problem.ids, recipe.lines, known) }

  var lines = List<ResolvedLine>(), missing = List<IngredientId>()
  for scaled in recipe.lines {
    match known.ingredients.get(scaled.id) {
      some(ingredient) => lines.push(ResolvedLine { scaled, ingredient })
      none => missing.push_unique(scaled.id)
    }
  }

  if not missing.is_empty() { fail MissingIngredients { ids: missing } }
  ResolvedRecipe { known, lines, divisor: recipe.divisor }
}

// A nutrient that the operator's file doesn't have is unknown in every ingredient.
pub fn ResolvedRecipe.total(self, nutrient: Str, unit: NutrientUnit, basis: Basis) -> Total {
  // This is the whole contract: each line counts with its own amount, weights and value.
  claim is_total_of(result, self, nutrient, unit, basis)

  // This cross-check would catch a slip in `Catalog.fact` or `line_for`. There's a total only if
  // the catalog has this nutrient's value for every ingredient.
  claim result is :refused(_) or any at, name in @known.nutrients {
    name == nutrient and every line in @lines { line.ingredient.facts.get(at) is some(:known(_)) }
  }

  column = @known.nutrients.find_where(name => name == nutrient)
  lines = @lines.map(line => NutrientLine {
    number: line.scaled.number,
    id: line.scaled.id,
    used: line.scaled.used,
    multiplier: line.scaled.multiplier,
    weights: line.ingredient.weights,
    fact: if column is some(at) { line.ingredient.facts[at] } else { Fact.unknown },
  })

  totals.total(lines, unit, basis, @divisor)
}

// ## The rules that the claims state

pub spec fn is_unscaled(recipe: Recipe, lines: [IngredientLine]) -> Bool {
  recipe.divisor.value() == 1
    and recipe.lines.size == lines.size
    and every at, line in recipe.lines {
      line.number == at
        and line.id == lines[at].id
        and line.used == lines[at].used
        and line.multiplier.value() == 1
    }
}

// No line is dropped, or given another's ingredient.
pub spec fn is_resolved(resolved: ResolvedRecipe, recipe: Recipe, known: Catalog) -> Bool {
  identical(resolved.known, known)
    and resolved.divisor == recipe.divisor
    and are_resolved(resolved.lines, recipe.lines, known)
}

spec fn are_resolved(resolved: [ResolvedLine], lines: [ScaledLine], known: Catalog) -> Bool {
  resolved.size == lines.size and every at, line in lines {
    resolved[at].scaled == line
      and known.ingredients.get(line.id) is some(ingredient)
      and resolved[at].ingredient == ingredient
  }
}

pub spec fn are_the_missing(ids: [IngredientId], lines: [ScaledLine], known: Catalog) -> Bool {
  (every line in lines { known.ingredients.has(line.id) or ids.has(line.id) }) and every id in ids {
    not known.ingredients.has(id) and lines.any(line => line.id == id)
  }
}

pub spec fn is_total_of(
  answer: Total,
  recipe: ResolvedRecipe,
  nutrient: Str,
  unit: NutrientUnit,
  basis: Basis,
) -> Bool {
  lines = recipe.lines.map(line => line_for(line, recipe.known, nutrient))
  totals.is_total_of(answer, lines, unit, basis, recipe.divisor)
}

spec fn line_for(line: ResolvedLine, known: Catalog, nutrient: Str) -> NutrientLine {
  NutrientLine {
    number: line.scaled.number,
    id: line.scaled.id,
    used: line.scaled.used,
    multiplier: line.scaled.multiplier,
    weights: line.ingredient.weights,
    fact: known.fact(line.ingredient, nutrient),
  }
}
