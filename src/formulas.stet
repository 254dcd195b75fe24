// Turns a formula that's made from preparations into one flat recipe.
import big { Nat }
import ./conversion
import ./fraction
import ./recipes { Recipe, ScaledLine }
import ./totals { one_batch }
import ./units { Quantity }

pub data Formula { preparations: List<Preparation>, product: List<Line> }

// Each of the yields is how much one batch makes, in a different dimension.
pub data Preparation { lines: List<Line>, yields: List<Quantity> }

// Preparations are numbered from 0, and a line may use only an earlier one.
pub type Line = ingredient(recipes.Line) | preparation(number: u8, used: Quantity)

// A stage is a preparation, by its number, or the product, which comes after them all.
data StagedLine { stage: Size, line: Line }

// Returns the yield that `used` can be compared with.
pub fn yield_for(yields: [Quantity], used: Quantity) -> Quantity? {
  yields.first_where(made => made.unit.dimension == used.unit.dimension)
}

pub fn Formula.has_use_for(self, number: Int) -> Bool {
  has_use(@product, number) or @preparations.any(each => has_use(each.lines, number))
}

fn has_use(lines: [Line], number: Int) -> Bool {
  lines.any(line => line is :preparation(used_number, _) and used_number == number)
}

// Each ingredient's line appears once, however often its preparation is used.
pub fn Formula.flatten(self) -> Recipe {
  staged = @staged_lines()
  batches = count_batches(staged, @preparations)
  var lines = List<ScaledLine>()
  for number, each in staged {
    :ingredient(line) = each.line else continue
    lines.push(ScaledLine { number, id: line.id, used: line.used, batches: batches[each.stage] })
  }

  Recipe { lines, batches: batches[@preparations.size] }
}

// In the order that they were sent.
fn Formula.staged_lines(self) -> List<StagedLine> {
  var staged = List<StagedLine>()
  for stage, preparation in @preparations {
    staged.append(preparation.lines.map(line => StagedLine { stage, line }))
  }

  staged + @product.map(line => StagedLine { stage: @preparations.size, line })
}

// Returns how many whole batches of each stage to make, so that nothing runs short or is left over.
// Fractions of a batch would be simpler, but their denominators would multiply at each reuse.
fn count_batches(staged: [StagedLine], preparations: [Preparation]) -> List<Nat> {
  var batches = List.filled(preparations.size, Nat.zero())
  batches.push(one_batch)

  // Going backward, a stage's count is complete before any of its own lines is reached.
  for each in reverse staged {
    :preparation(number, used) = each.line else continue
    made = yield_for(preparations[number].yields, used) else panic("the decoder found this yield")

    // Where we would divide this line's share by the yield, we multiply all the rest by it.
    drawn = batches[each.stage].mul(size_of(used))
    factor = size_of(made)
    batches = batches.map(count => count.mul(factor))
    batches[number] = batches[number].add(drawn)
  }

  batches
}

fn size_of(quantity: Quantity) -> Nat { fraction.count_of(conversion.size(quantity)) }
