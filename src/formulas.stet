// Turns a formula that's made from preparations into one flat recipe. The top of recipes.stet says
// how the kinds of line relate.
part proofs/formulas

import big { Nat }
import ./conversion
import ./fraction
import ./recipes { IngredientLine, Recipe, ScaledLine }
import ./units { Quantity }

pub data Formula { preparations: List<Preparation>, product: List<FormulaLine> }

// Each of the yields is how much one batch makes, in a different dimension.
pub data Preparation { lines: List<FormulaLine>, yields: List<Quantity> }

// Preparations are numbered from 0, and a line may use only an earlier one.
pub type FormulaLine = ingredient(IngredientLine) | preparation(number: u8, used: Quantity)

// A stage is a preparation, by its number, or the product, which comes after them all.
data StagedLine { stage: Size, line: FormulaLine }

// Returns the yield that `used` can be compared with.
pub fn yield_for(yields: [Quantity], used: Quantity) -> Quantity? {
  yields.first_where(made => made.unit.dimension == used.unit.dimension)
}

pub fn Formula.has_use_for(self, number: Int) -> Bool {
  claim result == is_used(number, self)

  has_use(@product, number) or @preparations.any(each => has_use(each.lines, number))
}

fn has_use(lines: [FormulaLine], number: Int) -> Bool {
  lines.any(line => line is :preparation(used_number, _) and used_number == number)
}

// Each ingredient's line appears once, however often its preparation is used. Its multiplier is how
// many batches of its own stage are made, and the divisor is how many of the product.
pub fn Formula.flatten(self) -> Recipe {
  proved require is_valid(self)

  // This is the whole contract.
  claim is_flattened(result, self)

  // These cross-checks would catch a slip in `is_flattened`. No ingredient drops off the label,
  // however deep it lies.
  claim every line in @product { is_counted(line, result) }
  claim every preparation in @preparations {
    every line in preparation.lines { is_counted(line, result) }
  }

  staged = @staged_lines()
  proof stages_are_in_order(self, @preparations.size + 1)
  batches = count_batches(staged, @preparations)
  proof every_stage_is_made(self, batches, 0)
  var lines = List<ScaledLine>()
  for number, each in staged {
    invariant lists_ingredients(lines, staged[..number], batches)

    :ingredient(line) = each.line else continue
    lines.push(ScaledLine { number, id: line.id, used: line.used, multiplier: batches[each.stage] })
  }

  Recipe { lines, divisor: batches[@preparations.size] }
}

// In the order that they were sent.
fn Formula.staged_lines(self) -> List<StagedLine> {
  claim result == lines_before(self, @preparations.size + 1)

  var staged = List<StagedLine>()
  for stage, preparation in @preparations {
    invariant staged == lines_before(self, stage)

    staged.append(preparation.lines.map(line => StagedLine { stage, line }))
  }

  staged + @product.map(line => StagedLine { stage: @preparations.size, line })
}

// Returns how many whole batches of each stage to make, so that nothing runs short or is left over.
// Fractions of a batch would be simpler, but their denominators would multiply at each reuse.
fn count_batches(staged: [StagedLine], preparations: [Preparation]) -> List<Nat> {
  proved require are_in_order(staged, preparations)
  claim are_balanced(result, staged, preparations)

  var batches = List.filled(preparations.size, Nat.zero())
  batches.push(fraction.one)

  // Going backward, a stage's count is complete before any of its own lines is reached.
  for at, each in reverse staged {
    invariant are_balanced(batches, staged[at..], preparations)

    :preparation(number, used) = each.line else continue
    made = yield_for(preparations[number].yields, used) else panic("the decoder found this yield")

    // Where we would divide this line's share by the yield, we multiply all the rest by it.
    spec earlier = batches
    drawn = batches[each.stage].mul(size_of(used))
    factor = size_of(made)
    batches = batches.map(count => count.mul(factor))
    batches[number] = batches[number].add(drawn)
    proof one_more_use(earlier, batches, each, staged[at + 1..], preparations)
  }

  batches
}

fn size_of(quantity: Quantity) -> Nat { fraction.count_of(conversion.size(quantity)) }

// ## The rules that the claims state
// These are worded from PROTOCOL.md, and call none of the code above.

pub spec fn is_valid(formula: Formula) -> Bool {
  are_valid_preparations(formula.preparations)
    and are_valid_lines(formula.product, formula.preparations)
    and every number in 0..formula.preparations.size { is_used(number, formula) }
}

pub spec fn are_valid_preparations(preparations: [Preparation]) -> Bool {
  preparations.size <= 32 and every number, preparation in preparations {
    is_valid_preparation(preparation, preparations[..number])
  }
}

pub spec fn is_valid_preparation(preparation: Preparation, earlier: [Preparation]) -> Bool {
  are_valid_lines(preparation.lines, earlier) and are_valid_yields(preparation.yields)
}

pub spec fn are_valid_lines(lines: [FormulaLine], earlier: [Preparation]) -> Bool {
  lines.size >= 1
    and earlier.sum(each => each.lines.size) + lines.size <= 255
    and every line in lines { is_valid_line(line, earlier) }
}

pub spec fn is_valid_line(line: FormulaLine, earlier: [Preparation]) -> Bool {
  :preparation(number, used) = line else return true
  number < earlier.size
    and any made in earlier[number].yields { made.unit.dimension == used.unit.dimension }
}

pub spec fn are_valid_yields(yields: [Quantity]) -> Bool {
  1 <= yields.size <= 3 and have_different_kinds(yields)
}

pub spec fn have_different_kinds(yields: [Quantity]) -> Bool {
  every at, made in yields {
    every other in 0..at { yields[other].unit.dimension != made.unit.dimension }
  }
}

pub spec fn is_used(number: Int, formula: Formula) -> Bool {
  (any line in formula.product { draws_on(line, number) })
    or any preparation in formula.preparations {
      any line in preparation.lines { draws_on(line, number) }
    }
}

spec fn draws_on(line: FormulaLine, number: Int) -> Bool {
  line is :preparation(source, _) and source == number
}

// Whether `recipe` is what a kitchen would use to make some batches of the product, if it made just
// as much of each preparation as that takes.
pub spec fn is_flattened(recipe: Recipe, formula: Formula) -> Bool {
  staged = lines_before(formula, formula.preparations.size + 1)
  any batches: List<Nat> {
    are_balanced(batches, staged, formula.preparations)
      and recipe.divisor == batches[formula.preparations.size]
      and lists_ingredients(recipe.lines, staged, batches)
  }
}

// The lines of the first `count` stages, in the order sent.
spec fn lines_before(formula: Formula, count: Int) -> List<StagedLine> {
  if count <= 0 or count > formula.preparations.size + 1 { return [] }
  stage = count - 1
  lines_before(formula, stage) + lines_of(formula, stage).map(line => StagedLine { stage, line })
}

spec fn lines_of(formula: Formula, stage: Int) -> List<FormulaLine> {
  if formula.preparations.get(stage) is some(each) { each.lines } else { formula.product }
}

// Some of the product is made, each line takes a whole number of batches, and just as many batches
// of each preparation are made as its lines take.
spec fn are_balanced(batches: [Nat], staged: [StagedLine], preparations: [Preparation]) -> Bool {
  batches.size == preparations.size + 1
    and batches[preparations.size].value() > 0
    and (every each in staged {
      needed(each, batches) % batch_size(each.line, preparations) == 0
    })
    and every number in 0..preparations.size {
      batches[number].value() == staged.sum(each => taken(each, number, batches, preparations))
    }
}

// How many batches of preparation `number` a line takes, in all the batches of its own stage.
spec fn taken(each: StagedLine, number: Int, batches: [Nat], preparations: [Preparation]) -> Int {
  if not draws_on(each.line, number) { return 0 }
  needed(each, batches) / batch_size(each.line, preparations)
}

// How much of its preparation a line needs, in all the batches of its own stage.
spec fn needed(each: StagedLine, batches: [Nat]) -> Int {
  :preparation(_, used) = each.line else return 0
  count = batches.get(each.stage) else return 0
  count.value() * (used.amount * used.unit.size)
}

// The yield of the line's own kind, on the same scale as `needed`. A valid line has one.
spec fn batch_size(line: FormulaLine, preparations: [Preparation]) -> Int {
  claim result > 0

  :preparation(number, used) = line else return 1
  source = preparations.get(number) else return 1
  made = source.yields.first_where(each => each.unit.dimension == used.unit.dimension) else return 1
  made.amount * made.unit.size
}

// Every ingredient's line is there, once and in order, with its own number and its stage's batches.
spec fn lists_ingredients(lines: [ScaledLine], staged: [StagedLine], batches: [Nat]) -> Bool {
  (every number, each in staged {
    each.line is :preparation(_, _) or lines.any(line => line.number == number)
  })
    and (every line in lines {
      line.number < staged.size
        and staged[line.number].line == :ingredient(IngredientLine { id: line.id, used: line.used })
        and batches.get(staged[line.number].stage) == line.multiplier
    })
    and every at in 1..lines.size { lines[at - 1].number < lines[at].number }
}

spec fn is_counted(line: FormulaLine, recipe: Recipe) -> Bool {
  :ingredient(sent) = line else return true
  any flat in recipe.lines {
    flat.id == sent.id and flat.used == sent.used and flat.multiplier.value() > 0
  }
}
