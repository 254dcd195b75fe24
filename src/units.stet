// Numbers and their units. No number in this program goes anywhere without one.

// A billion, in millionths. Every number that's sent therefore fits exactly in a client's double.
pub const max_millionths = 1_000_000_000_000_000

// A number that's more than zero, counted in millionths.
pub type Millionths = Int where 1 <= it <= max_millionths

// Units of one dimension convert by a fixed ratio. What an international unit weighs depends on the
// substance, so it has a dimension of its own.
pub type Dimension = mass | volume | servings | energy | activity

pub type UnitSize = Int where 1 <= it <= 1_000_000_000_000

// The sizes are exact, in nanograms, milliliters, servings, joules or international units.
pub table Unit  | code: u8 | symbol: Str | dimension: Dimension | size: UnitSize {
  microgram     | 1        | "mcg"       | :mass                | 1_000
  milligram     | 2        | "mg"        | :mass                | 1_000_000
  gram          | 3        | "g"         | :mass                | 1_000_000_000
  kilogram      | 4        | "kg"        | :mass                | 1_000_000_000_000
  ounce         | 5        | "oz"        | :mass                | 28_349_523_125
  pound         | 6        | "lb"        | :mass                | 453_592_370_000
  milliliter    | 7        | "ml"        | :volume              | 1
  liter         | 8        | "l"         | :volume              | 1_000
  serving       | 9        | "serving"   | :servings            | 1
  kilocalorie   | 10       | "kcal"      | :energy              | 4_184
  kilojoule     | 11       | "kJ"        | :energy              | 1_000
  international | 12       | "IU"        | :activity            | 1
}

pub type FoodUnit = Unit where it.dimension is :mass | :volume | :servings
pub type NutrientUnit = Unit where it.dimension is :mass | :energy | :activity

// An amount of food, such as the basis of a value or a line of a recipe.
pub data Quantity { amount: Millionths, unit: FoodUnit }

pub fn from_code(code: u8) -> Unit? { Unit.all.first_where(unit => unit.code == code) }

pub fn from_symbol(symbol: Str) -> Unit? { Unit.all.first_where(unit => unit.symbol == symbol) }

type SixPlaces = Decimal(6)

// Returns none for a number that's out of range, or that would have to be rounded.
pub fn parse_number(text: Str) -> Millionths? {
  claim every number: Millionths { (result == number) == spells_number(text, number) }

  Millionths.of((try SixPlaces.read(text)).units)
}

// Reads text such as "100 g".
pub fn parse_quantity(text: Str) -> Quantity? {
  claim every quantity: Quantity { (result == quantity) == spells_quantity(text, quantity) }

  [number, symbol] = text.words().list() else return none
  Quantity { amount: try parse_number(number), unit: try FoodUnit.of(try from_symbol(symbol)) }
}

// ## The formats that the claims state

pub spec fn spells_number(text: Str, millionths: Int) -> Bool {
  SixPlaces.read(text) is some(number) and number.units == millionths
}

pub spec fn spells_quantity(text: Str, quantity: Quantity) -> Bool {
  words = text.words().list()
  words.size == 2 and spells_number(words[0], quantity.amount) and words[1] == quantity.unit.symbol
}
