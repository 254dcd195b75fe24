// Decodes a request's frame. PROTOCOL.md has the layouts.
import cursor
import ./catalog { IngredientId, Name }
import ./frames { Frame }
import ./recipes { Line }
import ./totals { Basis, Portion }
import ./units { FoodUnit, Millionths, NutrientUnit, Quantity, Unit }

pub type Request = lookup(IngredientId) | total(TotalRequest) | search(skip: u32, text: Text)

pub data TotalRequest { lines: List<Line>, wanted: List<Wanted>, basis: Basis }
pub data Wanted { nutrient: Name, unit: NutrientUnit }

// Why a request wasn't answered.
pub table Rejection   | code: u8 {
  unknown_kind        | 1
  malformed           | 2
  too_long            | 3
  busy                | 4
  no_such_ingredient  | 5
  bad_unit            | 6
  bad_number          | 7
  empty               | 8
  unconvertible_basis | 9
}

pub fn decode(frame: Frame) -> Request {
  var input = cursor.new(frame.body)
  request = read_request(frame.kind, edit input) catch cursor.Error(_) { fail Rejection.malformed }
  if not input.is_at_end() { fail Rejection.malformed }
  request
}

fn read_request(kind: u8, edit input: cursor.Cursor) -> Request {
  match kind {
    1 => :lookup(input.be32())
    2 => :total(read_total(edit input))
    3 => :search(input.be32(), read_text(edit input))
    else => fail Rejection.unknown_kind
  }
}

fn read_total(edit input: cursor.Cursor) -> TotalRequest {
  var lines = List<Line>(), wanted = List<Wanted>()
  for _ in 0..read_count(edit input) {
    id = input.be32()
    lines.push(Line { id, used: read_quantity(edit input) })
  }

  for _ in 0..read_count(edit input) {
    nutrient = Name.of(read_text(edit input)) else fail Rejection.malformed
    unit = NutrientUnit.of(read_unit(edit input)) else fail Rejection.bad_unit
    wanted.push(Wanted { nutrient, unit })
  }

  TotalRequest { lines, wanted, basis: read_basis(edit input) }
}

fn read_basis(edit input: cursor.Cursor) -> Basis {
  match input.u8() {
    0 => :whole_recipe
    1 => {
      size = read_quantity(edit input)
      made = read_quantity(edit input)

      // The finished food has no serving weight or density to convert by.
      if size.unit.dimension != made.unit.dimension { fail Rejection.unconvertible_basis }
      :portion(Portion { size, made })
    }
    else => fail Rejection.malformed
  }
}

// A recipe with no lines would total to zero, which nobody has verified.
fn read_count(edit input: cursor.Cursor) -> Int {
  count = input.u8()
  if count == 0 { fail Rejection.empty }
  count
}

fn read_text(edit input: cursor.Cursor) -> Text {
  size = input.u8()
  copy (input.bytes(size).utf8() else fail Rejection.malformed)
}

fn read_quantity(edit input: cursor.Cursor) -> Quantity {
  amount = Millionths.of(input.be64()) else fail Rejection.bad_number
  Quantity { amount, unit: FoodUnit.of(read_unit(edit input)) else fail Rejection.bad_unit }
}

fn read_unit(edit input: cursor.Cursor) -> Unit {
  units.from_code(input.u8()) else fail Rejection.bad_unit
}
