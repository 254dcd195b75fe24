// Reads the operator's CSV file, which README.md describes. Any mistake rejects the whole file.
part facts_file/encoding, facts_file/rows

import csv
import unicode
import ./catalog { Amount, Catalog, Fact, Ingredient, IngredientId, Name, Value, Weights }
import ./units { Millionths, NutrientUnit, Quantity, spells_number, spells_quantity }

// Every other column is a nutrient.
const fixed_columns: [Str] = ["id", "name", "basis", "serving_g", "density_g_per_ml"]

table Problem        | advice: Literal {
  missing_column     | "the file needs this column"
  bad_heading        | "a nutrient's heading is its name and its unit, as in: sodium (mg)"
  repeated_nutrient  | "an earlier column has this nutrient"
  too_many_nutrients | "a file has at most 1000 nutrients"
  bad_id             | "an id is a whole number from 0 to 4294967295"
  repeated_id        | "an earlier row has this id"
  bad_name           | "a name has 1 to 255 bytes"
  bad_basis          | "a basis is an amount of food, such as 100 g, 100 ml or 1 serving"
  bad_number         | "a number is from 0.000001 to 1000000000, with at most six decimal places"
  bad_value          | "write unknown, or a value such as: zero, trace, Tr, 12, 12 mg, or 12 mg per 1 serving"
  wrong_unit         | "the unit has to convert to the one in the column's heading"
  unverified_zero    | "write zero if this was verified, or unknown if it wasn't"
}

pub data Mistake { line: Int, column: Text, problem: Problem }

pub Mistake is Shown {
  fn text(self) -> LogLine { "line {@line}, column {@column}: {@problem.advice}" }
}

// `position` counts all of the file's columns, from 0.
data NutrientColumn { position: Size, heading: Text, name: Name, unit: NutrientUnit }

pub fn parse(text: Str) -> Catalog {
  claim if succeeds and csv.rows(text, ',') returns cells { spells_catalog(cells, result) }

  // No row runs over a line's end, so no ingredient has a figure from another one's line.
  claim if succeeds and csv.rows(text, ',') returns cells {
    every row in cells { is_on_one_line(row) }
  }

  // So the claims above leave out no file that's accepted.
  claim if succeeds { csv.rows(text, ',') never fails }

  var rows = read_header(text)
  columns = nutrient_columns(rows.names, rows.line)
  var known = Catalog.new(columns.map(column => column.name))

  // The proof follows the reader through the file: it has read the header, and then one row for
  // each ingredient so far.
  spec all_rows = csv.table_of(csv.without_bom(text, true), ',')
  spec limit = rows.max_cells
  spec headings = rows.names
  prove headings.size > 0
  prove all_rows.size > 0 and all_rows[1..] == csv.table_of(rows.remaining(), ',')
  prove if csv.rows(text, ',') returns cells { cells[0] == headings }
  while read_row(edit rows, text) {
    invariant rows.names == headings and not rows.is_exact() and rows.separator_byte() == ','
    invariant if csv.is_table(rows.remaining(), ',', rows.max_cells) {
      csv.is_table(csv.without_bom(text, true), ',', rows.max_cells)
    }

    invariant rows.max_cells == limit
    invariant known.ingredients.size < all_rows.size
      and all_rows[known.ingredients.size + 1..] == csv.table_of(rows.remaining(), ',')
    invariant if csv.rows(text, ',') returns cells {
      has_rows(known, headings, cells[1..known.ingredients.size + 1], columns)
    }

    invariant if csv.rows(text, ',') returns cells {
      every row in cells[..known.ingredients.size + 1] { is_on_one_line(row) }
    }

    prove if csv.rows(text, ',') returns cells { cells.get(known.ingredients.size + 1) == rows.row }
    if not known.add(read_cell(rows, "id", parse_id), read_ingredient(rows, columns)) {
      fail Mistake { line: rows.line, column: "id", problem: :repeated_id }
    }
  }

  known
}

fn nutrient_columns(headings: [Text], line: Int) -> List<NutrientColumn> {
  proved require csv.are_nonempty_names_unique(headings)
  claim if succeeds { are_columns_of(result, headings) }
  claim if succeeds {
    every column in result { is_placed(column, headings) }
  }

  for column in fixed_columns {
    if not headings.has(column) { fail Mistake { line, column, problem: :missing_column } }
  }

  var columns = List<NutrientColumn>()
  for at, heading in headings {
    invariant are_columns_of(columns, headings[..at])
    invariant every column in columns { is_placed(column, headings) }

    if fixed_columns.has(heading) { continue }
    column = parse_heading(heading, at)
      else fail Mistake { line, column: heading, problem: :bad_heading }
    if columns.any(earlier => earlier.name == column.name) {
      fail Mistake { line, column: heading, problem: :repeated_nutrient }
    }

    if columns.size == catalog.max_nutrients {
      fail Mistake { line, column: heading, problem: :too_many_nutrients }
    }

    columns.push(column)
  }

  columns
}

// Reads a heading such as "sodium (mg)".
fn parse_heading(heading: Str, position: Size) -> NutrientColumn? {
  claim if result is some(column) {
    column.position == position and column.heading == heading and is_headed(column)
  }

  plain = with_plain_spaces(heading)
  (name, symbol) = (try plain.trim().strip_suffix(")")).cut_last('(')
  NutrientColumn {
    position,
    heading,
    name: try Name.of(name.trim()),
    unit: try NutrientUnit.of(try units.from_symbol(try symbol)),
  }
}

// A pasted heading may have a space that only looks plain, such as a no-break space.
fn with_plain_spaces(text: Str) -> Text {
  claim is_plainly_spaced(result, text)

  var plain = ""
  for c in text.char_list() {
    plain.push_char(if unicode.category(c) is :space_separator { ' ' } else { c })
  }

  plain
}

fn read_ingredient(row: csv.Reader, columns: [NutrientColumn]) -> Ingredient {
  proved require every column in columns { is_placed(column, row.names) }
  claim if succeeds { spells_ingredient(row.names, row.row, result, columns) }

  basis = read_cell(row, "basis", parse_basis)
  Ingredient(
    name: read_cell(row, "name", parse_name),
    weights: Weights {
      serving: read_cell(row, "serving_g", parse_weight),
      density: read_cell(row, "density_g_per_ml", parse_weight),
    },
    facts: columns.map(column => read_fact(row, column, basis)),
  )
}

fn read_fact(row: csv.Reader, column: NutrientColumn, basis: Quantity) -> Fact {
  proved require is_placed(column, row.names)
  claim if succeeds {
    spells_fact(cell_under(column.heading, row.names, row.row), result, column.unit, basis)
  }

  read_cell_at(row, column.position, cell => parse_fact(cell, column.unit, basis))
}

// This searches the header, so it's only for the few fixed columns.
fn read_cell<T: Owned>(row: csv.Reader, column: Str, parse_cell: fn(Str) -> T fails Problem) -> T {
  at = row.names.find_where(name => name == column) else panic("the header has this column")
  read_cell_at(row, at, parse_cell)
}

// Parses one cell of the current row, and adds its place in the file to any problem.
fn read_cell_at<T: Owned>(row: csv.Reader, at: Size, parse_cell: fn(Str) -> T fails Problem) -> T {
  parse_cell(row.row[at].trim()) catch problem {
    fail Mistake { line: row.line, column: row.names[at], problem }
  }
}

fn parse_id(cell: Str) -> IngredientId {
  u32.of(cell.parse_digits(10) else fail Problem.bad_id) else fail Problem.bad_id
}

fn parse_name(cell: Str) -> Name { Name.of(cell) else fail Problem.bad_name }

fn parse_basis(text: Str) -> Quantity { units.parse_quantity(text) else fail Problem.bad_basis }

fn is_unknown(cell: Str) -> Bool { cell == "" or cell == "unknown" }

fn parse_weight(cell: Str) -> Millionths? {
  claim if succeeds { spells_weight(cell, result) }
  claim every weight: Millionths? {
    if spells_weight(cell, weight) { succeeds }
  }

  if is_unknown(cell) { return none }
  some(units.parse_number(cell) else fail Problem.bad_number)
}

// A cell has its column's unit and its row's basis, unless it gives its own.
fn parse_fact(cell: Str, column_unit: NutrientUnit, row_basis: Quantity) -> Fact {
  // A cell that says nothing never becomes a value, and nor does a plain 0.
  claim if cell == "" or cell == "unknown" { succeeds and result is :unknown }
  claim if cell == "0" { fails }

  // A cell is read as just what it says, and one that README.md allows is never refused.
  claim if succeeds { spells_fact(cell, result, column_unit, row_basis) }
  claim every fact: Fact {
    if spells_fact(cell, fact, column_unit, row_basis) { succeeds }
  }

  if is_unknown(cell) { return :unknown }
  (value, own_basis) = cell.cut_text(" per ")
  (amount, unit) = match value.words().list() {
    [number] => (parse_amount(number), column_unit)
    [number, symbol] => (parse_amount(number), parse_unit(symbol, column_unit))
    else => fail Problem.bad_value
  }

  basis = if own_basis is some(text) { parse_basis(text) } else { row_basis }
  :known(Value { amount, unit, basis })
}

fn parse_amount(word: Str) -> Amount {
  if word == "zero" { return :verified_zero }
  if word == "trace" or word == "Tr" { return :trace }
  if units.parse_number(word) is some(number) { return :measured(number) }

  // Exports often write 0 for a value that nobody measured, so the operator has to say which it is.
  fail match word.to_float() {
    some(number) if number == 0.0 => Problem.unverified_zero
    some(_) => Problem.bad_number
    none => Problem.bad_value
  }
}

fn parse_unit(symbol: Str, column_unit: NutrientUnit) -> NutrientUnit {
  unit = units.from_symbol(symbol) else fail Problem.wrong_unit
  if unit.dimension != column_unit.dimension { fail Problem.wrong_unit }
  unit
}

// ## The format that the claims state, from README.md

spec fn spells_catalog(rows: [List<Text>], known: Catalog) -> Bool {
  rows.size > 0 and any columns: List<NutrientColumn> {
    are_columns_of(columns, rows[0]) and has_rows(known, rows[0], rows[1..], columns)
  }
}

// The catalog has these nutrients, and an ingredient for each row, in order, and nothing else.
spec fn has_rows(
  known: Catalog,
  headings: [Text],
  rows: [List<Text>],
  columns: [NutrientColumn],
) -> Bool {
  entries = known.ingredients.entry_list()
  known.nutrients == columns.map(column => column.name)
    and entries.size == rows.size
    and every at, row in rows {
      cell_under("id", headings, row).parse_digits(10) == Int(entries[at].key)
        and spells_ingredient(headings, row, entries[at].value, columns)
    }
}

// Each heading that isn't a fixed one is a nutrient, in the file's order, and no two share a name.
spec fn are_columns_of(columns: [NutrientColumn], headings: [Text]) -> Bool {
  columns.map(column => column.heading) == headings.filter(heading => not is_fixed(heading))
    and every at, column in columns {
      is_headed(column) and every earlier in 0..at { columns[earlier].name != column.name }
    }
}

spec fn is_fixed(heading: Str) -> Bool {
  heading == "id"
    or heading == "name"
    or heading == "basis"
    or heading == "serving_g"
    or heading == "density_g_per_ml"
}

// With plain spaces, the heading is the nutrient's name, and then its unit in parentheses.
spec fn is_headed(column: NutrientColumn) -> Bool {
  ending = "(".bytes + column.unit.symbol.bytes + ")".bytes
  any plain: Text {
    heading = plain.trim()
    is_plainly_spaced(plain, column.heading)
      and heading.ends_with(ending)
      and heading[..heading.size - ending.size].trim() == column.name
  }
}

// Each Unicode space has become one plain space, and nothing else has changed.
spec fn is_plainly_spaced(plain: Str, written: Str) -> Bool {
  plain.char_list()
    == written.char_list().map(c => if unicode.category(c) is :space_separator { ' ' } else { c })
}

spec fn is_placed(column: NutrientColumn, headings: [Text]) -> Bool {
  headings.find_where(each => each == column.heading) == column.position
}

// Each figure comes from this row, and from the cell under its own heading.
spec fn spells_ingredient(
  headings: [Text],
  row: [Text],
  ingredient: Ingredient,
  columns: [NutrientColumn],
) -> Bool {
  cell_under("name", headings, row) == ingredient.name
    and spells_weight(cell_under("serving_g", headings, row), ingredient.weights.serving)
    and spells_weight(cell_under("density_g_per_ml", headings, row), ingredient.weights.density)
    and ingredient.facts.size == columns.size
    and units.parse_quantity(cell_under("basis", headings, row)) is some(basis)
    and every at, column in columns {
      spells_fact(
        cell_under(column.heading, headings, row),
        ingredient.facts[at],
        column.unit,
        basis,
      )
    }
}

spec fn cell_under(heading: Str, headings: [Text], row: [Text]) -> Str {
  at = headings.find_where(each => each == heading) else return ""
  (row.get(at) else "").trim()
}

spec fn spells_weight(cell: Str, weight: Millionths?) -> Bool {
  grams = weight else return cell == "" or cell == "unknown"
  spells_number(cell, grams)
}

spec fn spells_fact(cell: Str, fact: Fact, column_unit: NutrientUnit, row_basis: Quantity) -> Bool {
  if cell == "" or cell == "unknown" { return fact is :unknown }
  :known(value) = fact else return false
  (before_per, after_per) = cell.cut_text(" per ")
  words = before_per.words().list()
  1 <= words.size <= 2
    and spells_amount(words[0], value.amount)
    and (if words.size == 1 { value.unit == column_unit } else { words[1] == value.unit.symbol })
    and value.unit.dimension == column_unit.dimension
    and if after_per is some(text) {
      spells_quantity(text, value.basis)
    } else {
      value.basis == row_basis
    }
}

spec fn spells_amount(word: Str, amount: Amount) -> Bool {
  match amount {
    :verified_zero => word == "zero"
    :trace => word == "trace" or word == "Tr"
    :measured(millionths) => word is not "zero" | "trace" | "Tr" and spells_number(word, millionths)
  }
}
