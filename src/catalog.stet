// The operator's ingredients. They're read once, as the server starts, and never change.
import unicode
import ./units { Millionths, NutrientUnit, Quantity }

pub const max_nutrients = 1000

pub type IngredientId = u32

// A name's size has to fit in one byte of a record.
pub type Name = Text where 1 <= it.size <= 255

// What's known of one nutrient in one ingredient. An unknown has no number that could be added.
pub type Fact = unknown | known(Value)

// How much of a nutrient there is in `basis`.
pub data Value { amount: Amount, unit: NutrientUnit, basis: Quantity }

// A trace is there, but is too little to put a number on.
pub type Amount = verified_zero | trace | measured(Millionths)

// What a serving and a milliliter of an ingredient weigh, in grams, if the operator knows.
pub data Weights { serving: Millionths?, density: Millionths? }

// There's one fact for each of the catalog's nutrients, in the same order.
pub data Ingredient { name: Name, search_key: Text, weights: Weights, facts: List<Fact> }

pub fn Ingredient.new(take name: Name, weights: Weights, take facts: List<Fact>) -> Ingredient {
  Ingredient { search_key: unicode.name_key(name), name, weights, facts }
}

pub type Catalog {
  pub readonly nutrients: List<Name>,
  pub readonly ingredients: Map<IngredientId, Ingredient> = Map(),
} where nutrients.size <= max_nutrients
  claim every _, ingredient in @ingredients { ingredient.facts.size == @nutrients.size }

pub fn Catalog.new(take nutrients: List<Name>) -> Catalog {
  require nutrients.size <= max_nutrients

  Catalog { nutrients }
}

// Returns false, and changes nothing, if the id is taken.
pub fn Catalog.add(edit self, id: IngredientId, take ingredient: Ingredient) -> Bool {
  require ingredient.facts.size == @nutrients.size

  if @ingredients.has(id) { return false }
  @ingredients[id] = ingredient
  true
}

// What's known of the nutrient with this name. One that has no column is unknown.
pub spec fn Catalog.fact(self, ingredient: Ingredient, nutrient: Str) -> Fact {
  column = @nutrients.find_where(name => name == nutrient) else return :unknown
  ingredient.facts.get(column) else :unknown
}
