// Exact fractions, so that a total is rounded only once. They aren't reduced, since a recipe has
// few enough lines that a sum stays small.
import big { Integer, Nat }

pub type Fraction { top: Integer, bottom: Integer }
  claim @top.value() >= 0 and @bottom.value() > 0

pub spec fn Fraction.numerator(self) -> Int {
  claim result >= 0

  @top.value()
}

pub spec fn Fraction.denominator(self) -> Int {
  claim result > 0

  @bottom.value()
}

pub fn Fraction.new(top: i128, bottom: i128) -> Fraction {
  require top >= 0 and bottom > 0
  claim result.numerator() == top and result.denominator() == bottom

  Fraction { top: Integer.from_i128(top), bottom: Integer.from_i128(bottom) }
}

pub fn Fraction.plus(self, other: Fraction) -> Fraction {
  claim result.numerator()
    == @numerator() * other.denominator() + other.numerator() * @denominator()
  claim result.denominator() == @denominator() * other.denominator()

  Fraction {
    top: @top.mul(other.bottom).add(other.top.mul(@bottom)),
    bottom: @bottom.mul(other.bottom),
  }
}

pub fn Fraction.times(self, other: Fraction) -> Fraction {
  claim result.numerator() == @numerator() * other.numerator()
  claim result.denominator() == @denominator() * other.denominator()

  Fraction { top: @top.mul(other.top), bottom: @bottom.mul(other.bottom) }
}

pub const one: Nat = Nat.from_u64(1)

pub fn count_of(number: i128) -> Nat {
  require number >= 0
  claim result.value() == number

  Integer.from_i128(number).magnitude
}

pub fn Fraction.times_count(take self, count: Nat) -> Fraction {
  claim result.numerator() == @numerator() * count.value()
  claim result.denominator() == @denominator()

  Fraction { top: @top.magnitude.mul(count).to_integer(), bottom: @bottom }
}

pub fn Fraction.over_count(take self, count: Nat) -> Fraction {
  require not count.is_zero()
  claim result.numerator() == @numerator()
  claim result.denominator() == @denominator() * count.value()

  Fraction { top: @top, bottom: @bottom.magnitude.mul(count).to_integer() }
}

// Whether `whole` is the whole number nearest to top / bottom, where a half goes up.
pub spec fn is_nearest(whole: Int, top: Int, bottom: Int) -> Bool {
  -bottom < 2 * (whole * bottom - top) <= bottom
}

// Returns the nearest whole number, or none if that's over `limit`.
pub fn Fraction.rounded(self, limit: Size) -> Int? {
  claim if result is some(whole) {
    0 <= whole <= limit and is_nearest(whole, @numerator(), @denominator())
  }

  claim (result is none) == (2 * @numerator() >= (2 * limit + 1) * @denominator())

  nearest = @top.div_rounded(@bottom, :half_up) else panic("a denominator is never 0")
  whole = try nearest.to_int()
  if whole <= limit { whole } else { none }
}
