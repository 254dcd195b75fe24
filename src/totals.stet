// Totals one nutrient over a recipe, or says which lines prevent that.
import ./catalog { Fact, Value, Weights }
import ./conversion
import ./fraction { Fraction }
import ./units { NutrientUnit, Quantity }

// One line of a recipe, with what's known of the nutrient in its ingredient.
pub data Part { used: Quantity, weights: Weights, fact: Fact }

// What a line lacks. An unknown has no unit or basis, so it lacks only its value.
pub data Gaps {
  value: Bool = false,
  serving_weight: Bool = false,
  density: Bool = false,
  matching_unit: Bool = false,
}

// Lines are counted from 0.
pub data Culprit { line: Size, gaps: Gaps }

// The amount of food that a total describes.
pub type Basis = whole_recipe | portion(Portion)

// `size` of a recipe that makes `made`. The client says how much that is, since cooking changes it.
pub data Portion { size: Quantity, made: Quantity } where size.unit.dimension == made.unit.dimension

pub type Total =
  | verified_zero
  | measured(Size)  // in millionths, and 0 if it's under half of one
  | refused(List<Culprit>)
  | too_large

pub fn total(parts: [Part], unit: NutrientUnit, basis: Basis = :whole_recipe) -> Total {
  require not parts.is_empty()

  culprits = find_culprits(parts, unit)
  if not culprits.is_empty() { return :refused(culprits) }
  if parts.all(part => part.fact is :known(Value { amount: :verified_zero, .. })) {
    return :verified_zero
  }

  in_unit = exact_sum(parts).times(basis.share()).times(Fraction(1, unit.size))
  :measured(in_unit.rounded(units.max_millionths) else return :too_large)
}

fn Basis.share(self) -> Fraction {
  match self {
    :whole_recipe => Fraction(1, 1)
    :portion(portion) => Fraction(conversion.size(portion.size), conversion.size(portion.made))
  }
}

fn find_culprits(parts: [Part], unit: NutrientUnit) -> List<Culprit> {
  var culprits = List<Culprit>()
  for line, part in parts {
    gaps = part.gaps(unit)
    if gaps != Gaps {} { culprits.push(Culprit { line, gaps }) }
  }

  culprits
}

// A verified zero needs the same conversions as any other value.
fn Part.gaps(self, unit: NutrientUnit) -> Gaps {
  :known(value) = @fact else return Gaps { value: true }
  Gaps {
    serving_weight: @weights.serving is none and conversion.crosses(@used, value.basis, :servings),
    density: @weights.density is none and conversion.crosses(@used, value.basis, :volume),
    matching_unit: value.unit.dimension != unit.dimension,
  }
}

// In millionths of the step that `Unit.size` counts.
fn exact_sum(parts: [Part]) -> Fraction {
  var sum = Fraction(0, 1)
  for part in parts {
    sum = sum.plus(part.contribution() else panic("the line has no gaps"))
  }

  sum
}

fn Part.contribution(self) -> Fraction? {
  :known(value) = @fact else return none
  amount = match value.amount {
    :verified_zero => 0
    :measured(millionths) => millionths
  }

  times = try conversion.ratio(@used, value.basis, @weights)
  times.times(Fraction(i128(amount) * value.unit.size, 1))
}
