// Decodes the formula in a request of kind 04. Each mistake is found as soon as its bytes are read.
part of requests

const max_preparations = 32
const max_lines = 255  // in all the preparations and the product
const max_yields = 3

fn read_formula(edit input: cursor.Cursor) -> Formula {
  preparations = read_preparations(edit input)
  formula = Formula { product: read_stage(edit input, preparations), preparations }
  for number in 0..formula.preparations.size {
    if not formula.has_use_for(number) { fail Rejection.unused_preparation }
  }

  formula
}

fn read_preparations(edit input: cursor.Cursor) -> List<Preparation> {
  count = input.u8()
  if count > max_preparations { fail Rejection.too_many }
  var found = List<Preparation>()
  for _ in 0..count { found.push(read_preparation(edit input, found)) }
  found
}

fn read_preparation(edit input: cursor.Cursor, earlier: [Preparation]) -> Preparation {
  lines = read_stage(edit input, earlier)
  Preparation { lines, yields: read_yields(edit input) }
}

// Reads the lines of a preparation or of the product.
fn read_stage(edit input: cursor.Cursor, earlier: [Preparation]) -> List<formulas.Line> {
  count = read_count(edit input)
  if earlier.sum(each => each.lines.size) + count > max_lines { fail Rejection.too_many }
  var found = List<formulas.Line>()
  for _ in 0..count { found.push(read_stage_line(edit input, earlier)) }
  found
}

fn read_stage_line(edit input: cursor.Cursor, earlier: [Preparation]) -> formulas.Line {
  match input.u8() {
    0 => :ingredient(read_line(edit input))
    1 => {
      number = input.u8()
      preparation = earlier.get(number) else fail Rejection.no_such_preparation
      used = read_quantity(edit input)
      if formulas.yield_for(preparation.yields, used) is none { fail Rejection.unconvertible }
      :preparation(number, used)
    }
    else => fail Rejection.malformed
  }
}

fn read_yields(edit input: cursor.Cursor) -> List<Quantity> {
  count = input.u8()
  if count == 0 or count > max_yields { fail Rejection.malformed }
  var found = List<Quantity>()
  for _ in 0..count {
    made = read_quantity(edit input)
    if formulas.yield_for(found, made) is not none { fail Rejection.malformed }
    found.push(made)
  }

  found
}
