// Totals one nutrient over a recipe, or says which lines prevent that.
import big { Nat }
import ./catalog { Fact, Value, Weights }
import ./conversion
import ./fraction { Fraction }
import ./units { NutrientUnit, Quantity }

pub const one_batch: Nat = Nat.from_u64(1)

// One line of a recipe, with what's known of the nutrient in its ingredient. It's used once in each
// of `batches`.
pub data Part { used: Quantity, batches: Nat = one_batch, weights: Weights, fact: Fact }

// What a line lacks. An unknown has no unit or basis, so it lacks only its value.
pub data Gaps {
  value: Bool = false,
  serving_weight: Bool = false,
  density: Bool = false,
  matching_unit: Bool = false,
}

// `line` is a position among the parts, counted from 0.
pub data Culprit { line: Size, gaps: Gaps }

// The amount of food that a total describes.
pub type Basis = whole_recipe | portion(Portion)

// `size` of a recipe that makes `made`. The client says how much that is, since cooking changes it.
pub data Portion { size: Quantity, made: Quantity } where size.unit.dimension == made.unit.dimension

pub type Total =
  | verified_zero
  | measured(Size)  // in millionths, and 0 if it's under half of one
  | refused(List<Culprit>)
  | too_large

// Together the parts make `batches` of the recipe, and the total is for one.
pub fn total(
  parts: [Part],
  unit: NutrientUnit,
  basis: Basis = :whole_recipe,
  batches: Nat = one_batch,
) -> Total {
  require not parts.is_empty() and not batches.is_zero()

  // An unknown never ends up in a total.
  claim if parts.any(part => part.fact is :unknown) { result is :refused(_) }
  claim is_total_of(result, parts, unit, basis, batches)

  // Nobody is told that a food is free of a nutrient that it has a trace of.
  claim if parts.any(part => part.fact is :known(Value { amount: :trace, .. })) {
    result is not :verified_zero
  }

  // Nobody is sent to find a weight that can't change the answer.
  claim if result is :refused(culprits) {
    every culprit in culprits {
      if culprit.gaps.serving_weight or culprit.gaps.density {
        parts.get(culprit.line)?.fact is some(:known(Value { amount: :measured(_), .. }))
      }
    }
  }

  culprits = find_culprits(parts, unit)
  if not culprits.is_empty() { return :refused(culprits) }
  if parts.all(part => part.fact is :known(Value { amount: :verified_zero, .. })) {
    return :verified_zero
  }

  in_unit = add_up(parts).over_count(batches).times(basis.share()).times(Fraction(1, unit.size))
  prove is_exactly(in_unit, exact_total(parts, unit, basis, batches))
  :measured(in_unit.rounded(units.max_millionths) else return :too_large)
}

fn Basis.share(self) -> Fraction {
  match self {
    :whole_recipe => Fraction(1, 1)
    :portion(portion) => Fraction(conversion.size(portion.size), conversion.size(portion.made))
  }
}

fn find_culprits(parts: [Part], unit: NutrientUnit) -> List<Culprit> {
  claim blames_exactly(result, parts, unit)

  var culprits = List<Culprit>()
  for line, part in parts {
    gaps = part.gaps(unit)
    if gaps != Gaps {} { culprits.push(Culprit { line, gaps }) }
  }

  culprits
}

fn Part.gaps(self, unit: NutrientUnit) -> Gaps {
  claim (result == Gaps {}) == is_usable(self, unit)
  claim result == what_is_lacking(self, unit)

  :known(value) = @fact else return Gaps { value: true }
  matching_unit = value.unit.dimension != unit.dimension
  if value.amount is :verified_zero | :trace { return Gaps { matching_unit } }
  Gaps {
    serving_weight: @weights.serving is none and conversion.crosses(@used, value.basis, :servings),
    density: @weights.density is none and conversion.crosses(@used, value.basis, :volume),
    matching_unit,
  }
}

// In millionths of the step that `Unit.size` counts.
fn add_up(parts: [Part]) -> Fraction {
  claim is_exactly(result, exact_sum(parts))

  var sum = Fraction(0, 1)
  for line, part in parts {
    // Nothing is rounded on the way.
    invariant is_exactly(sum, exact_sum(parts[..line]))

    sum = sum.plus(part.contribution() else panic("the line has no gaps"))
  }

  sum
}

fn Part.contribution(self) -> Fraction? {
  claim if result is some(amount) { is_exactly(amount, exact_contribution(self)) }

  // A line that has no gaps can always be added, so `add_up` doesn't panic for one.
  claim every unit: NutrientUnit {
    if @gaps(unit) == Gaps {} { result is not none }
  }

  :known(value) = @fact else return none
  amount = match value.amount {
    :verified_zero | :trace => return Fraction(0, 1)  // These add nothing in any amount of food.
    :measured(millionths) => millionths
  }

  times = try conversion.ratio(@used, value.basis, @weights)
  times.times_count(fraction.count_of(i128(amount) * value.unit.size)).times_count(@batches)
}

// ## The rules that the claims state
// These are worded from the spec, and call none of the code above.

// Whether `total` is the one right answer for these lines.
pub spec fn is_total_of(
  total: Total,
  parts: [Part],
  unit: NutrientUnit,
  basis: Basis,
  batches: Nat,
) -> Bool {
  can_be_added = every part in parts { is_usable(part, unit) }
  are_all_zero = every part in parts { is_verified_zero(part) }
  exact = exact_total(parts, unit, basis, batches)
  match total {
    :refused(culprits) => not can_be_added and blames_exactly(culprits, parts, unit)
    :verified_zero => can_be_added and are_all_zero

    // The number is the exact total, rounded once.
    :measured(amount) => can_be_added
      and not are_all_zero
      and amount <= billion
      and fraction.is_nearest(amount, exact.top, exact.bottom)

    // Even when it's rounded, it's over the limit.
    :too_large => can_be_added
      and not are_all_zero
      and exact.bottom > 0
      and 2 * exact.top >= (2 * billion + 1) * exact.bottom
  }
}

// In millionths.
const billion = 1_000_000_000 * 1_000_000

// A value can be added if it's known and its unit can be converted. Unless it's a verified zero or
// a trace, its basis has to be converted too.
pub spec fn is_usable(part: Part, unit: NutrientUnit) -> Bool {
  :known(value) = part.fact else return false
  value.unit.dimension == unit.dimension
    and (is_verified_zero(part)
      or value.amount is :trace
      or part.used.unit.dimension == value.basis.unit.dimension
      or (can_be_weighed(part.used, part.weights) and can_be_weighed(value.basis, part.weights)))
}

spec fn can_be_weighed(food: Quantity, weights: Weights) -> Bool {
  food.unit.dimension is :mass
    or (food.unit.dimension is :volume and weights.density is not none)
    or (food.unit.dimension is :servings and weights.serving is not none)
}

spec fn is_verified_zero(part: Part) -> Bool {
  part.fact is :known(value) and value.amount is :verified_zero
}

// Every line that can't be used is named, once and in order, with just what it lacks. No other is.
pub spec fn blames_exactly(culprits: [Culprit], parts: [Part], unit: NutrientUnit) -> Bool {
  (every line, part in parts {
    is_usable(part, unit) or culprits.any(culprit => culprit.line == line)
  })
    and (every culprit in culprits {
      culprit.line < parts.size
        and not is_usable(parts[culprit.line], unit)
        and culprit.gaps == what_is_lacking(parts[culprit.line], unit)
    })
    and every at in 1..culprits.size { culprits[at - 1].line < culprits[at].line }
}

// Two amounts of food are weighed only for a measured value, and if they're of different kinds.
spec fn what_is_lacking(part: Part, unit: NutrientUnit) -> Gaps {
  :known(value) = part.fact else return Gaps { value: true }
  (used, basis) = (part.used.unit.dimension, value.basis.unit.dimension)
  is_weighed = value.amount is :measured(_) and used != basis
  Gaps {
    serving_weight: is_weighed
      and (used is :servings or basis is :servings)
      and part.weights.serving is none,
    density: is_weighed and (used is :volume or basis is :volume) and part.weights.density is none,
    matching_unit: value.unit.dimension != unit.dimension,
  }
}

// Nobody is sent to look for a figure that the file has, or that wouldn't help, and nobody who
// finds all that a refusal asks for is refused again. `weights` and `other_unit` are a second try.
pub proof fn reasons_are_worth_acting_on(
  part: Part,
  unit: NutrientUnit,
  weights: Weights,
  other_unit: NutrientUnit,
) {
  spec gaps = part.gaps(unit)
  claim gaps.value == (part.fact is :unknown)
  claim if gaps.serving_weight { part.weights.serving is none }
  claim if gaps.density { part.weights.density is none }
  claim if part.fact is :known(value) and keeps_figures(part.weights, weights) {
    is_usable(Part { ..part, weights }, other_unit)
      == ((not gaps.serving_weight or weights.serving is not none)
        and (not gaps.density or weights.density is not none)
        and other_unit.dimension == value.unit.dimension)
  }

  claim if gaps.matching_unit { not is_usable(Part { ..part, weights }, unit) }
}

spec fn keeps_figures(earlier: Weights, later: Weights) -> Bool {
  (earlier.serving is none or later.serving == earlier.serving)
    and (earlier.density is none or later.density == earlier.density)
}

spec data Ratio { top: Int, bottom: Int }

spec fn is_exactly(actual: Fraction, exact: Ratio) -> Bool {
  actual.numerator() == exact.top and actual.denominator() == exact.bottom
}

// In each batch, a line adds its value, times the food that's used, over the food that the value
// describes. A verified zero or a trace adds nothing.
spec fn exact_contribution(part: Part) -> Ratio {
  :known(value) = part.fact else return Ratio { top: 0, bottom: 0 }  // This isn't a number.
  :measured(amount) = value.amount else return Ratio { top: 0, bottom: 1 }
  Ratio {
    top: conversion.common_size(part.used, value.basis, part.weights) * (amount * value.unit.size)
      * part.batches.value(),
    bottom: conversion.common_size(value.basis, part.used, part.weights),
  }
}

spec fn exact_sum(parts: [Part]) -> Ratio {
  if parts.is_empty() { return Ratio { top: 0, bottom: 1 } }
  last = exact_contribution(parts[parts.size - 1])
  rest = exact_sum(parts[..parts.size - 1])
  Ratio { top: rest.top * last.bottom + last.top * rest.bottom, bottom: rest.bottom * last.bottom }
}

spec fn exact_total(parts: [Part], unit: NutrientUnit, basis: Basis, batches: Nat) -> Ratio {
  sum = exact_sum(parts)
  bottom = sum.bottom * batches.value()
  :portion(Portion { size, made }) = basis
    else return Ratio { top: sum.top, bottom: bottom * unit.size }
  Ratio {
    top: sum.top * (size.amount * size.unit.size),
    bottom: bottom * (made.amount * made.unit.size) * unit.size,
  }
}
