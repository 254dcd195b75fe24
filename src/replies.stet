// Encodes each kind of reply. PROTOCOL.md has the layouts.
import ./catalog { Ingredient, IngredientId, Name }
import ./frames { Frame }
import ./requests { Rejection }

pub fn rejected(reason: Rejection, ids: [IngredientId] = []) -> Frame {
  var body: List<u8> = [reason.code, u8(ids.size)]
  for id in ids { body.put_be32(id) }
  Frame { kind: 0xff, body }
}

pub fn ingredient(id: IngredientId, found: Ingredient) -> Frame {
  var body = List<u8>()
  body.put_be32(id)
  put_name(edit body, found.name)
  Frame { kind: 0x81, body }
}

fn put_name(edit out: List<u8>, name: Name) {
  out.push(u8(name.size))
  out.extend(name)
}
