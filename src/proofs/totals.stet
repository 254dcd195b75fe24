// A cross-check of `what_is_lacking` against `is_usable`, which would catch a slip in either.
part of totals

// Nobody is sent to look for a figure that the file has, or that wouldn't help, and nobody who
// finds all that a refusal asks for is refused again. `weights` and `other_unit` are a second try.
pub proof fn reasons_are_worth_acting_on(
  line: NutrientLine,
  unit: NutrientUnit,
  weights: Weights,
  other_unit: NutrientUnit,
) {
  spec gaps = what_is_lacking(line, unit)
  claim gaps.value == (line.fact is :unknown)
  claim if gaps.serving_weight { line.weights.serving is none }
  claim if gaps.density { line.weights.density is none }
  claim if line.fact is :known(value) and keeps_figures(line.weights, weights) {
    is_usable(NutrientLine { ..line, weights }, other_unit)
      == ((not gaps.serving_weight or weights.serving is not none)
        and (not gaps.density or weights.density is not none)
        and other_unit.dimension == value.unit.dimension)
  }

  claim if gaps.matching_unit { not is_usable(NutrientLine { ..line, weights }, unit) }
}

spec fn keeps_figures(earlier: Weights, later: Weights) -> Bool {
  (earlier.serving is none or later.serving == earlier.serving)
    and (earlier.density is none or later.density == earlier.density)
}
