// The operator's ingredients. They're read once, as the server starts, and never change.

pub type IngredientId = u32

// A name's size has to fit in one byte of a record.
pub type Name = Text where 1 <= it.size <= 255

pub data Ingredient { name: Name }

pub type Catalog { pub readonly ingredients: Map<IngredientId, Ingredient> = Map() }

pub fn Catalog.new() -> Catalog { Catalog {} }

// Returns false, and changes nothing, if the id is taken.
pub fn Catalog.add(edit self, id: IngredientId, take ingredient: Ingredient) -> Bool {
  if @ingredients.has(id) { return false }
  @ingredients[id] = ingredient
  true
}
