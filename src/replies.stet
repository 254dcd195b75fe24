// Encodes each kind of reply. PROTOCOL.md has the layouts.
import ./catalog { Fact, Ingredient, IngredientId, Name, Value }
import ./frames { Frame }
import ./requests { Rejection }
import ./units { FoodUnit, Millionths, NutrientUnit, Quantity }

// The byte that says what follows it.
table Status    | code: u8 {
  unknown       | 0
  verified_zero | 1
  measured      | 2
}

pub fn rejected(reason: Rejection, ids: [IngredientId] = []) -> Frame {
  var body: List<u8> = [reason.code, u8(ids.size)]
  for id in ids { body.put_be32(id) }
  Frame { kind: 0xff, body }
}

pub fn ingredient(id: IngredientId, found: Ingredient, nutrients: [Name]) -> Frame {
  var body = List<u8>()
  body.put_be32(id)
  put_name(edit body, found.name)
  put_weight(edit body, found.weights.serving, per: :serving)
  put_weight(edit body, found.weights.density, per: :milliliter)
  body.put_be16(u16(nutrients.size))
  for column, nutrient in nutrients {
    put_name(edit body, nutrient)
    put_fact(edit body, found.facts[column])
  }

  Frame { kind: 0x81, body }
}

// A serving weight or a density is sent as a fact too, so that it has its unit and basis.
fn put_weight(edit out: List<u8>, grams: Millionths?, per: FoodUnit) {
  amount = grams else return put_fact(edit out, :unknown)
  basis = Quantity { amount: 1_000_000, unit: per }
  put_fact(edit out, :known(Value { amount: :measured(amount), unit: :gram, basis }))
}

fn put_fact(edit out: List<u8>, fact: Fact) {
  :known(value) = fact else return out.push(Status.unknown.code)
  match value.amount {
    :verified_zero => put_amount(edit out, :verified_zero, 0, value.unit)
    :measured(amount) => put_amount(edit out, :measured, amount, value.unit)
  }

  put_quantity(edit out, value.basis)
}

fn put_amount(edit out: List<u8>, status: Status, millionths: Int, unit: NutrientUnit) {
  out.push(status.code)
  out.put_be64(u64(millionths))
  out.push(unit.code)
}

fn put_quantity(edit out: List<u8>, quantity: Quantity) {
  out.put_be64(u64(quantity.amount))
  out.push(quantity.unit.code)
}

fn put_name(edit out: List<u8>, name: Name) {
  out.push(u8(name.size))
  out.extend(name)
}
