// Totals one nutrient over a recipe, or says which lines prevent that.
part proofs/totals

import big { Nat }
import ./catalog { Fact, IngredientId, Value, Weights }
import ./conversion
import ./fraction { Fraction }
import ./units { NutrientUnit, Quantity }

// One line of a recipe, with what's known of the nutrient in its ingredient. The top of
// recipes.stet says how it's made.
pub data NutrientLine {
  number: Size,
  id: IngredientId,
  used: Quantity,
  multiplier: read Nat,
  weights: Weights,
  fact: Fact,
}

// What a line lacks. An unknown has no unit or basis, so it lacks only its value.
pub data Gaps {
  value: Bool = false,
  serving_weight: Bool = false,
  density: Bool = false,
  matching_unit: Bool = false,
}

// A line as a refusal names it, by its number in the request.
pub data Culprit { number: Size, id: IngredientId, gaps: Gaps }

// The amount of food that a total describes.
pub type Basis = whole_recipe | portion(Portion)

// `size` of a recipe that makes `made`. The client says how much that is, since cooking changes it.
pub data Portion { size: Quantity, made: Quantity } where size.unit.dimension == made.unit.dimension

pub type Total =
  | verified_zero
  | measured(Size)  // in millionths, and 0 if it's under half of one
  | refused(List<Culprit>)
  | too_large

// Each line counts `multiplier` times, and their sum is divided by `divisor`.
pub fn total(lines: [NutrientLine], unit: NutrientUnit, basis: Basis, divisor: Nat) -> Total {
  require not lines.is_empty() and not divisor.is_zero()

  // This is the whole contract.
  claim is_total_of(result, lines, unit, basis, divisor)

  // The other three are cross-checks. They follow from the contract but use none of its spec
  // functions, so they would catch a slip that those shared with the code.
  //
  // An unknown never ends up in a total.
  claim if lines.any(line => line.fact is :unknown) { result is :refused(_) }

  // Nobody is told that a food is free of a nutrient that it has a trace of.
  claim if lines.any(line => line.fact is :known(Value { amount: :trace, .. })) {
    result is not :verified_zero
  }

  // Nobody is sent to find a weight that can't change the answer.
  claim if result is :refused(culprits) {
    every culprit in culprits {
      if culprit.gaps.serving_weight or culprit.gaps.density {
        any line in lines {
          line.number == culprit.number and line.fact is :known(Value { amount: :measured(_), .. })
        }
      }
    }
  }

  culprits = find_culprits(lines, unit)
  if not culprits.is_empty() { return :refused(culprits) }
  if lines.all(line => line.fact is :known(Value { amount: :verified_zero, .. })) {
    return :verified_zero
  }

  in_unit = add_up(lines).over_count(divisor).times(basis.share()).times(Fraction(1, unit.size))
  prove is_exactly(in_unit, exact_total(lines, unit, basis, divisor))
  :measured(in_unit.rounded(units.max_millionths) else return :too_large)
}

fn Basis.share(self) -> Fraction {
  match self {
    :whole_recipe => Fraction(1, 1)
    :portion(portion) => Fraction(conversion.size(portion.size), conversion.size(portion.made))
  }
}

fn find_culprits(lines: [NutrientLine], unit: NutrientUnit) -> List<Culprit> {
  claim blames_exactly(result, lines, unit)

  var culprits = List<Culprit>()
  for line in lines {
    gaps = line.gaps(unit)
    if gaps != Gaps {} {
      culprits.push(Culprit { number: line.number, id: line.id, gaps })
    }
  }

  culprits
}

fn NutrientLine.gaps(self, unit: NutrientUnit) -> Gaps {
  claim (result == Gaps {}) == is_usable(self, unit)
  claim result == what_is_lacking(self, unit)

  :known(value) = @fact else return Gaps { value: true }
  matching_unit = value.unit.dimension != unit.dimension
  if value.amount is :verified_zero | :trace { return Gaps { matching_unit } }
  Gaps {
    serving_weight: @weights.serving is none and conversion.crosses(@used, value.basis, :servings),
    density: @weights.density is none and conversion.crosses(@used, value.basis, :volume),
    matching_unit,
  }
}

// In millionths of the step that `Unit.size` counts.
fn add_up(lines: [NutrientLine]) -> Fraction {
  claim is_exactly(result, exact_sum(lines))

  var sum = Fraction(0, 1)
  for at, line in lines {
    // Nothing is rounded on the way.
    invariant is_exactly(sum, exact_sum(lines[..at]))

    sum = sum.plus(line.contribution() else panic("the line has no gaps"))
  }

  sum
}

fn NutrientLine.contribution(self) -> Fraction? {
  claim if result is some(amount) { is_exactly(amount, exact_contribution(self)) }

  // A line that has no gaps can always be added, so `add_up` doesn't panic for one.
  claim every unit: NutrientUnit {
    if @gaps(unit) == Gaps {} { result is not none }
  }

  :known(value) = @fact else return none
  amount = match value.amount {
    :verified_zero | :trace => return Fraction(0, 1)  // These add nothing in any amount of food.
    :measured(millionths) => millionths
  }

  times = try conversion.ratio(@used, value.basis, @weights)
  times.times_count(fraction.count_of(i128(amount) * value.unit.size)).times_count(@multiplier)
}

// ## The rules that the claims state
// These are worded from the spec, and call none of the code above.

// Whether `total` is the one right answer for these lines.
pub spec fn is_total_of(
  total: Total,
  lines: [NutrientLine],
  unit: NutrientUnit,
  basis: Basis,
  divisor: Nat,
) -> Bool {
  can_be_added = every line in lines { is_usable(line, unit) }
  are_all_zero = every line in lines { is_verified_zero(line) }
  exact = exact_total(lines, unit, basis, divisor)
  match total {
    :refused(culprits) => not can_be_added and blames_exactly(culprits, lines, unit)
    :verified_zero => can_be_added and are_all_zero

    // The number is the exact total, rounded once.
    :measured(amount) => can_be_added
      and not are_all_zero
      and amount <= billion
      and fraction.is_nearest(amount, exact.top, exact.bottom)

    // Even when it's rounded, it's over the limit.
    :too_large => can_be_added
      and not are_all_zero
      and exact.bottom > 0
      and 2 * exact.top >= (2 * billion + 1) * exact.bottom
  }
}

// In millionths.
const billion = 1_000_000_000 * 1_000_000

// A value can be added if it's known and its unit can be converted. Unless it's a verified zero or
// a trace, its basis has to be converted too.
pub spec fn is_usable(line: NutrientLine, unit: NutrientUnit) -> Bool {
  :known(value) = line.fact else return false
  value.unit.dimension == unit.dimension
    and (is_verified_zero(line)
      or value.amount is :trace
      or line.used.unit.dimension == value.basis.unit.dimension
      or (can_be_weighed(line.used, line.weights) and can_be_weighed(value.basis, line.weights)))
}

spec fn can_be_weighed(food: Quantity, weights: Weights) -> Bool {
  food.unit.dimension is :mass
    or (food.unit.dimension is :volume and weights.density is not none)
    or (food.unit.dimension is :servings and weights.serving is not none)
}

spec fn is_verified_zero(line: NutrientLine) -> Bool {
  line.fact is :known(value) and value.amount is :verified_zero
}

// Every line that can't be used is named, once and in order, with just what it lacks. No other is.
pub spec fn blames_exactly(culprits: [Culprit], lines: [NutrientLine], unit: NutrientUnit) -> Bool {
  culprits == lines.filter(line => not is_usable(line, unit)).map(line => culprit_for(line, unit))
}

spec fn culprit_for(line: NutrientLine, unit: NutrientUnit) -> Culprit {
  Culprit { number: line.number, id: line.id, gaps: what_is_lacking(line, unit) }
}

// Two amounts of food are weighed only for a measured value, and if they're of different kinds.
spec fn what_is_lacking(line: NutrientLine, unit: NutrientUnit) -> Gaps {
  :known(value) = line.fact else return Gaps { value: true }
  (used, basis) = (line.used.unit.dimension, value.basis.unit.dimension)
  is_weighed = value.amount is :measured(_) and used != basis
  Gaps {
    serving_weight: is_weighed
      and (used is :servings or basis is :servings)
      and line.weights.serving is none,
    density: is_weighed and (used is :volume or basis is :volume) and line.weights.density is none,
    matching_unit: value.unit.dimension != unit.dimension,
  }
}

spec data Ratio { top: Int, bottom: Int }

spec fn is_exactly(actual: Fraction, exact: Ratio) -> Bool {
  actual.numerator() == exact.top and actual.denominator() == exact.bottom
}

// A line adds its value, times the food that's used and its multiplier, over the food that the
// value describes. A verified zero or a trace adds nothing.
spec fn exact_contribution(line: NutrientLine) -> Ratio {
  :known(value) = line.fact else return Ratio { top: 0, bottom: 0 }  // This isn't a number.
  :measured(amount) = value.amount else return Ratio { top: 0, bottom: 1 }
  Ratio {
    top: conversion.common_size(line.used, value.basis, line.weights) * (amount * value.unit.size)
      * line.multiplier.value(),
    bottom: conversion.common_size(value.basis, line.used, line.weights),
  }
}

spec fn exact_sum(lines: [NutrientLine]) -> Ratio {
  if lines.is_empty() { return Ratio { top: 0, bottom: 1 } }
  last = exact_contribution(lines[lines.size - 1])
  rest = exact_sum(lines[..lines.size - 1])
  Ratio { top: rest.top * last.bottom + last.top * rest.bottom, bottom: rest.bottom * last.bottom }
}

spec fn exact_total(
  lines: [NutrientLine],
  unit: NutrientUnit,
  basis: Basis,
  divisor: Nat,
) -> Ratio {
  sum = exact_sum(lines)
  bottom = sum.bottom * divisor.value()
  :portion(Portion { size, made }) = basis
    else return Ratio { top: sum.top, bottom: bottom * unit.size }
  Ratio {
    top: sum.top * (size.amount * size.unit.size),
    bottom: bottom * (made.amount * made.unit.size) * unit.size,
  }
}
