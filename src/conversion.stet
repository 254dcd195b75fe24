// Converts between weights, volumes and servings of one ingredient.
import ./catalog { Weights }
import ./fraction { Fraction }
import ./units { Dimension, Quantity, Unit }

// Whether comparing these quantities takes a conversion to or from `dimension`.
pub fn crosses(used: Quantity, basis: Quantity, dimension: Dimension) -> Bool {
  (used.unit.dimension == dimension) != (basis.unit.dimension == dimension)
}

// Returns how many times `basis` goes into `used`, or none if that needs a missing serving weight
// or density.
pub fn ratio(used: Quantity, basis: Quantity, weights: Weights) -> Fraction? {
  claim (result is none)
    == ((crosses(used, basis, :servings) and weights.serving is none)
      or (crosses(used, basis, :volume) and weights.density is none))
  claim if result is some(times) {
    times.numerator() == common_size(used, basis, weights)
      and times.denominator() == common_size(basis, used, weights)
  }

  if used.unit.dimension == basis.unit.dimension { return Fraction(size(used), size(basis)) }
  Fraction(try weight(used, weights), try weight(basis, weights))
}

// In millionths of the dimension's smallest step, which `Unit.size` counts.
pub fn size(quantity: Quantity) -> i128 { i128(quantity.amount) * quantity.unit.size }

// In millionths of a nanogram. `weights` is in millionths of a gram, and each is 1,000 nanograms.
fn weight(quantity: Quantity, weights: Weights) -> i128? {
  match quantity.unit.dimension {
    :mass => size(quantity)
    :volume => size(quantity) * (try weights.density) * 1000
    :servings => size(quantity) * (try weights.serving) * 1000
    :energy | :activity => panic("a quantity has a unit of food")
  }
}

// The size of `food` on a scale that it shares with `other`: their own dimension's, or else weight.
// It's 0 if that needs a figure that's missing.
pub spec fn common_size(food: Quantity, other: Quantity, weights: Weights) -> Int {
  steps = food.amount * food.unit.size
  if food.unit.dimension == other.unit.dimension or food.unit.dimension is :mass { return steps }
  micrograms_each = if food.unit.dimension is :volume { weights.density } else { weights.serving }
  steps * (micrograms_each else 0) * Unit.microgram.size
}
