// Reads the operator's CSV file, which README.md describes. Any mistake rejects the whole file.
part facts_file/encoding
part facts_file/rows
part facts_file/mistakes
part facts_file/headings
part facts_file/cells
part proofs/facts_file

import csv
import unicode
import ./catalog { Amount, Catalog, Fact, Ingredient, IngredientId, Name, Value, Weights }
import ./units { Millionths, NutrientUnit, Quantity, spells_number, spells_quantity }

pub fn parse(text: Str) -> Catalog {
  claim if succeeds and csv.rows(text, ',') returns cells { spells_catalog(cells, result) }

  // No row runs over a line's end, so no ingredient has a figure from another one's line.
  claim if succeeds and csv.rows(text, ',') returns cells {
    every row in cells { is_on_one_line(row) }
  }

  // So the claims above leave out no file that's accepted.
  claim if succeeds { csv.rows(text, ',') never fails }

  var rows = read_header(text)
  columns = nutrient_columns(rows.names, rows.line)
  var known = Catalog.new(columns.map(column => column.name))
  spec start = rows
  while read_row(edit rows, text) {
    invariant has_read(rows, start, text, known.ingredients.size)
    invariant if csv.rows(text, ',') returns cells {
      is_loaded_so_far(known, start.names, cells, columns)
    }

    prove if csv.rows(text, ',') returns cells { cells.get(known.ingredients.size + 1) == rows.row }
    if not known.add(read_cell(rows, "id", parse_id), read_ingredient(rows, columns)) {
      fail Mistake { line: rows.line, column: "id", problem: :repeated_id }
    }
  }

  known
}

fn read_ingredient(row: csv.Reader, columns: [NutrientColumn]) -> Ingredient {
  proved require every column in columns { is_placed(column, row.names) }
  claim if succeeds { spells_ingredient(row.names, row.row, result, columns) }

  basis = read_cell(row, "basis", parse_basis)
  Ingredient(
    name: read_cell(row, "name", parse_name),
    weights: Weights {
      serving: read_cell(row, "serving_g", parse_weight),
      density: read_cell(row, "density_g_per_ml", parse_weight),
    },
    facts: columns.map(column => read_fact(row, column, basis)),
  )
}

fn read_fact(row: csv.Reader, column: NutrientColumn, basis: Quantity) -> Fact {
  proved require is_placed(column, row.names)
  claim if succeeds {
    spells_fact(cell_under(column.heading, row.names, row.row), result, column.unit, basis)
  }

  read_cell_at(row, column.position, cell => parse_fact(cell, column.unit, basis))
}

// This searches the header, so it's only for the few fixed columns.
fn read_cell<T: Owned>(row: csv.Reader, column: Str, parse_cell: fn(Str) -> T fails Problem) -> T {
  at = row.names.find_where(name => name == column) else panic("the header has this column")
  read_cell_at(row, at, parse_cell)
}

// Parses one cell of the current row, and adds its place in the file to any problem.
fn read_cell_at<T: Owned>(row: csv.Reader, at: Size, parse_cell: fn(Str) -> T fails Problem) -> T {
  parse_cell(row.row[at].trim()) catch problem {
    fail Mistake { line: row.line, column: row.names[at], problem }
  }
}

// ## The format that the claims state, from README.md

spec fn spells_catalog(rows: [List<Text>], known: Catalog) -> Bool {
  rows.size > 0 and any columns: List<NutrientColumn> {
    are_columns_of(columns, rows[0]) and has_rows(known, rows[0], rows[1..], columns)
  }
}

// The catalog has these nutrients, and an ingredient for each row, in order, and nothing else.
spec fn has_rows(
  known: Catalog,
  headings: [Text],
  rows: [List<Text>],
  columns: [NutrientColumn],
) -> Bool {
  entries = known.ingredients.entry_list()
  known.nutrients == columns.map(column => column.name)
    and entries.size == rows.size
    and every at, row in rows {
      cell_under("id", headings, row).parse_digits(10) == Int(entries[at].key)
        and spells_ingredient(headings, row, entries[at].value, columns)
    }
}

// Each figure comes from this row, and from the cell under its own heading.
spec fn spells_ingredient(
  headings: [Text],
  row: [Text],
  ingredient: Ingredient,
  columns: [NutrientColumn],
) -> Bool {
  cell_under("name", headings, row) == ingredient.name
    and spells_weight(cell_under("serving_g", headings, row), ingredient.weights.serving)
    and spells_weight(cell_under("density_g_per_ml", headings, row), ingredient.weights.density)
    and ingredient.facts.size == columns.size
    and units.parse_quantity(cell_under("basis", headings, row)) is some(basis)
    and every at, column in columns {
      spells_fact(
        cell_under(column.heading, headings, row),
        ingredient.facts[at],
        column.unit,
        basis,
      )
    }
}

spec fn cell_under(heading: Str, headings: [Text], row: [Text]) -> Str {
  at = headings.find_where(each => each == heading) else return ""
  (row.get(at) else "").trim()
}
