// Decodes the formula in a request of kind 04. Each mistake is found as soon as its bytes are read.
part of requests

const max_preparations = 32
const max_lines = 255  // in all the preparations and the product
const max_yields = 3

fn read_formula(edit input: cursor.Cursor) -> Formula {
  claim if succeeds {
    old input.rest == formula_bytes(result) + input.rest and formulas.is_valid(result)
  }

  claim every sent: Formula {
    if (old input.rest).starts_with(formula_bytes(sent)) and formulas.is_valid(sent) {
      succeeds and result == sent
    }
  }

  preparations = read_preparations(edit input)
  formula = Formula { product: read_stage(edit input, preparations), preparations }
  for number in 0..formula.preparations.size {
    if not formula.has_use_for(number) { fail Rejection.unused_preparation }
  }

  formula
}

fn read_preparations(edit input: cursor.Cursor) -> List<Preparation> {
  claim if succeeds {
    old input.rest == preparations_bytes(result) + input.rest
      and formulas.are_valid_preparations(result)
  }

  claim every sent: List<Preparation> {
    if (old input.rest).starts_with(preparations_bytes(sent))
        and formulas.are_valid_preparations(sent) {
      succeeds and result == sent
    }
  }

  count = input.u8()
  if count > max_preparations { fail Rejection.too_many }
  var found = List<Preparation>()
  for at in 0..count {
    invariant found.size == at
      and old input.rest
        == big_endian_bytes(count, 1) + found.flat_map(preparation_bytes) + input.rest
    invariant every sent: List<Preparation> {
      if (old input.rest).starts_with(preparations_bytes(sent))
          and formulas.are_valid_preparations(sent) {
        count == sent.size and found == sent[..at]
      }
    }

    found.push(read_preparation(edit input, found))
  }

  found
}

fn read_preparation(edit input: cursor.Cursor, earlier: [Preparation]) -> Preparation {
  claim if succeeds {
    old input.rest == preparation_bytes(result) + input.rest
      and formulas.is_valid_preparation(result, earlier)
  }

  claim every sent: Preparation {
    if (old input.rest).starts_with(preparation_bytes(sent))
        and formulas.is_valid_preparation(sent, earlier) {
      succeeds and result == sent
    }
  }

  lines = read_stage(edit input, earlier)
  Preparation { lines, yields: read_yields(edit input) }
}

// Reads the lines of a preparation or of the product.
fn read_stage(edit input: cursor.Cursor, earlier: [Preparation]) -> List<FormulaLine> {
  claim if succeeds {
    old input.rest == stage_bytes(result) + input.rest and formulas.are_valid_lines(result, earlier)
  }

  claim every sent: List<FormulaLine> {
    if (old input.rest).starts_with(stage_bytes(sent)) and formulas.are_valid_lines(sent, earlier) {
      succeeds and result == sent
    }
  }

  count = read_count(edit input)
  if earlier.sum(each => each.lines.size) + count > max_lines { fail Rejection.too_many }
  var found = List<FormulaLine>()
  for at in 0..count {
    invariant found.size == at
      and old input.rest
        == big_endian_bytes(count, 1) + found.flat_map(stage_line_bytes) + input.rest
    invariant every line in found { formulas.is_valid_line(line, earlier) }
    invariant every sent: List<FormulaLine> {
      if (old input.rest).starts_with(stage_bytes(sent))
          and formulas.are_valid_lines(sent, earlier) {
        count == sent.size and found == sent[..at]
      }
    }

    found.push(read_stage_line(edit input, earlier))
  }

  found
}

fn read_stage_line(edit input: cursor.Cursor, earlier: [Preparation]) -> FormulaLine {
  claim if succeeds {
    old input.rest == stage_line_bytes(result) + input.rest
      and formulas.is_valid_line(result, earlier)
  }

  claim every sent: FormulaLine {
    if (old input.rest).starts_with(stage_line_bytes(sent))
        and formulas.is_valid_line(sent, earlier) {
      succeeds and result == sent
    }
  }

  match input.u8() {
    0 => :ingredient(read_line(edit input))
    1 => {
      number = input.u8()
      preparation = earlier.get(number) else fail Rejection.no_such_preparation
      used = read_quantity(edit input)
      if formulas.yield_for(preparation.yields, used) is none { fail Rejection.unconvertible }
      :preparation(number, used)
    }
    else => fail Rejection.malformed
  }
}

fn read_yields(edit input: cursor.Cursor) -> List<Quantity> {
  claim if succeeds {
    old input.rest == yields_bytes(result) + input.rest and formulas.are_valid_yields(result)
  }

  claim every sent: List<Quantity> {
    if (old input.rest).starts_with(yields_bytes(sent)) and formulas.are_valid_yields(sent) {
      succeeds and result == sent
    }
  }

  count = input.u8()
  if count == 0 or count > max_yields { fail Rejection.malformed }
  var found = List<Quantity>()
  for at in 0..count {
    invariant found.size == at
      and old input.rest == big_endian_bytes(count, 1) + found.flat_map(quantity_bytes) + input.rest
    invariant formulas.have_different_kinds(found)
    invariant every sent: List<Quantity> {
      if (old input.rest).starts_with(yields_bytes(sent)) and formulas.are_valid_yields(sent) {
        count == sent.size and found == sent[..at]
      }
    }

    made = read_quantity(edit input)
    if formulas.yield_for(found, made) is not none { fail Rejection.malformed }
    found.push(made)
  }

  found
}

// ## The layouts that the claims state, from PROTOCOL.md

spec fn formula_bytes(formula: Formula) -> List<u8> {
  preparations_bytes(formula.preparations) + stage_bytes(formula.product)
}

spec fn preparations_bytes(preparations: [Preparation]) -> List<u8> {
  big_endian_bytes(preparations.size, 1) + preparations.flat_map(preparation_bytes)
}

spec fn preparation_bytes(preparation: Preparation) -> List<u8> {
  stage_bytes(preparation.lines) + yields_bytes(preparation.yields)
}

spec fn stage_bytes(lines: [FormulaLine]) -> List<u8> {
  big_endian_bytes(lines.size, 1) + lines.flat_map(stage_line_bytes)
}

spec fn stage_line_bytes(line: FormulaLine) -> List<u8> {
  match line {
    :ingredient(sent) => [0] + line_bytes(sent)
    :preparation(number, used) => [1, number] + quantity_bytes(used)
  }
}

spec fn yields_bytes(yields: [Quantity]) -> List<u8> {
  big_endian_bytes(yields.size, 1) + yields.flat_map(quantity_bytes)
}
