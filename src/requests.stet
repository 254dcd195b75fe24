// Decodes a request's frame. PROTOCOL.md has the layouts.
part formula_requests

import cursor
import ./catalog { IngredientId, Name }
import ./formulas { Formula, FormulaLine, Preparation }
import ./frames { Frame }
import ./layouts { basis_bytes, quantity_bytes, text_bytes }
import ./recipes { IngredientLine }
import ./totals { Basis, Portion }
import ./units { FoodUnit, Millionths, NutrientUnit, Quantity, Unit }

pub type Request =
  | lookup(IngredientId)
  | total(lines: List<IngredientLine>, query: Query)
  | search(skip: u32, text: Text)
  | formula_total(formula: Formula, query: Query)

// The totals that a client wants, whatever food they're of.
pub data Query { wanted: List<Wanted>, basis: Basis }
pub data Wanted { nutrient: Name, unit: NutrientUnit }

// Why a request wasn't answered.
pub table Rejection   | code: u8 {
  unknown_kind        | 1
  malformed           | 2
  too_long            | 3
  busy                | 4
  no_such_ingredient  | 5
  bad_unit            | 6
  bad_number          | 7
  empty               | 8
  unconvertible       | 9
  no_such_preparation | 10
  unused_preparation  | 11
  too_many            | 12
}

pub fn decode(frame: Frame) -> Request {
  // A request is only ever read from its own bytes, and those are never refused.
  claim if succeeds { spells(frame, result) }
  claim every sent: Request {
    if spells(frame, sent) { succeeds and result == sent }
  }

  var input = cursor.new(frame.body)
  request = read_request(frame.kind, edit input) catch cursor.Error(_) { fail Rejection.malformed }
  if not input.is_at_end() { fail Rejection.malformed }
  request
}

fn read_request(kind: u8, edit input: cursor.Cursor) -> Request {
  match kind {
    1 => :lookup(input.be32())
    2 => :total(read_lines(edit input), read_query(edit input))
    3 => :search(input.be32(), read_text(edit input))
    4 => :formula_total(read_formula(edit input), read_query(edit input))
    else => fail Rejection.unknown_kind
  }
}

fn read_query(edit input: cursor.Cursor) -> Query {
  claim if succeeds {
    old input.rest == query_bytes(result) + input.rest and 1 <= result.wanted.size <= 255
  }

  claim every sent: Query {
    if (old input.rest).starts_with(query_bytes(sent)) and 1 <= sent.wanted.size <= 255 {
      succeeds and result == sent
    }
  }

  wanted = read_nutrients(edit input)
  Query { wanted, basis: read_basis(edit input) }
}

fn read_lines(edit input: cursor.Cursor) -> List<IngredientLine> {
  claim if succeeds {
    old input.rest == lines_bytes(result) + input.rest and 1 <= result.size <= 255
  }

  claim every sent: List<IngredientLine> {
    if (old input.rest).starts_with(lines_bytes(sent)) and 1 <= sent.size <= 255 {
      succeeds and result == sent
    }
  }

  count = read_count(edit input)
  var found = List<IngredientLine>()
  for at in 0..count {
    invariant found.size == at
      and old input.rest == big_endian_bytes(count, 1) + found.flat_map(line_bytes) + input.rest
    invariant every sent: List<IngredientLine> {
      if (old input.rest).starts_with(lines_bytes(sent)) and 1 <= sent.size <= 255 {
        count == sent.size and found == sent[..at]
      }
    }

    found.push(read_line(edit input))
  }

  found
}

fn read_line(edit input: cursor.Cursor) -> IngredientLine {
  claim if succeeds { old input.rest == line_bytes(result) + input.rest }
  claim every sent: IngredientLine {
    if (old input.rest).starts_with(line_bytes(sent)) { succeeds and result == sent }
  }

  id = input.be32()
  IngredientLine { id, used: read_quantity(edit input) }
}

fn read_nutrients(edit input: cursor.Cursor) -> List<Wanted> {
  claim if succeeds {
    old input.rest == nutrients_bytes(result) + input.rest and 1 <= result.size <= 255
  }

  claim every sent: List<Wanted> {
    if (old input.rest).starts_with(nutrients_bytes(sent)) and 1 <= sent.size <= 255 {
      succeeds and result == sent
    }
  }

  count = read_count(edit input)
  var found = List<Wanted>()
  for at in 0..count {
    invariant found.size == at
      and old input.rest == big_endian_bytes(count, 1) + found.flat_map(nutrient_bytes) + input.rest
    invariant every sent: List<Wanted> {
      if (old input.rest).starts_with(nutrients_bytes(sent)) and 1 <= sent.size <= 255 {
        count == sent.size and found == sent[..at]
      }
    }

    found.push(read_nutrient(edit input))
  }

  found
}

fn read_nutrient(edit input: cursor.Cursor) -> Wanted {
  claim if succeeds { old input.rest == nutrient_bytes(result) + input.rest }
  claim every sent: Wanted {
    if (old input.rest).starts_with(nutrient_bytes(sent)) { succeeds and result == sent }
  }

  nutrient = Name.of(read_text(edit input)) else fail Rejection.malformed
  unit = NutrientUnit.of(read_unit(edit input)) else fail Rejection.bad_unit
  Wanted { nutrient, unit }
}

fn read_basis(edit input: cursor.Cursor) -> Basis {
  claim if succeeds { old input.rest == basis_bytes(result) + input.rest }
  claim every sent: Basis {
    if (old input.rest).starts_with(basis_bytes(sent)) { succeeds and result == sent }
  }

  match input.u8() {
    0 => :whole_recipe
    1 => {
      size = read_quantity(edit input)
      made = read_quantity(edit input)

      // The finished food has no serving weight or density to convert by.
      if size.unit.dimension != made.unit.dimension { fail Rejection.unconvertible }
      :portion(Portion { size, made })
    }
    else => fail Rejection.malformed
  }
}

// A recipe with no lines would total to zero, which nobody has verified.
fn read_count(edit input: cursor.Cursor) -> Int {
  count = input.u8()
  if count == 0 { fail Rejection.empty }
  count
}

fn read_text(edit input: cursor.Cursor) -> Text {
  claim if succeeds {
    old input.rest == text_bytes(result) + input.rest and result.size <= 255
  }

  claim every sent: Text {
    if (old input.rest).starts_with(text_bytes(sent)) and sent.size <= 255 {
      succeeds and result == sent
    }
  }

  size = input.u8()
  copy (input.bytes(size).utf8() else fail Rejection.malformed)
}

fn read_quantity(edit input: cursor.Cursor) -> Quantity {
  claim if succeeds { old input.rest == quantity_bytes(result) + input.rest }
  claim every sent: Quantity {
    if (old input.rest).starts_with(quantity_bytes(sent)) { succeeds and result == sent }
  }

  amount = Millionths.of(input.be64()) else fail Rejection.bad_number
  Quantity { amount, unit: FoodUnit.of(read_unit(edit input)) else fail Rejection.bad_unit }
}

fn read_unit(edit input: cursor.Cursor) -> Unit {
  units.from_code(input.u8()) else fail Rejection.bad_unit
}

// ## The layouts that the claims state, from PROTOCOL.md

// Whether `frame` is how a client writes `request`.
pub spec fn spells(frame: Frame, request: Request) -> Bool {
  match request {
    :lookup(id) => frame.kind == 1 and frame.body == big_endian_bytes(id, 4)
    :total(lines, query) => frame.kind == 2
      and 1 <= lines.size <= 255
      and 1 <= query.wanted.size <= 255
      and frame.body == lines_bytes(lines) + query_bytes(query)
    :search(skip, text) => frame.kind == 3
      and text.size <= 255
      and frame.body == big_endian_bytes(skip, 4) + text_bytes(text)
    :formula_total(formula, query) => frame.kind == 4
      and formulas.is_valid(formula)
      and 1 <= query.wanted.size <= 255
      and frame.body == formula_bytes(formula) + query_bytes(query)
  }
}

spec fn query_bytes(query: Query) -> List<u8> {
  nutrients_bytes(query.wanted) + basis_bytes(query.basis)
}

spec fn lines_bytes(lines: [IngredientLine]) -> List<u8> {
  big_endian_bytes(lines.size, 1) + lines.flat_map(line_bytes)
}

spec fn line_bytes(line: IngredientLine) -> List<u8> {
  big_endian_bytes(line.id, 4) + quantity_bytes(line.used)
}

spec fn nutrients_bytes(wanted: [Wanted]) -> List<u8> {
  big_endian_bytes(wanted.size, 1) + wanted.flat_map(nutrient_bytes)
}

spec fn nutrient_bytes(wanted: Wanted) -> List<u8> {
  text_bytes(wanted.nutrient) + [wanted.unit.code]
}
