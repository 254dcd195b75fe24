// Reads the operator's CSV file, which README.md describes. Any mistake rejects the whole file.
import csv
import ./catalog { Catalog, Ingredient, IngredientId, Name }

table Problem    | advice: Literal {
  missing_column | "the file needs this column"
  bad_id         | "an id is a whole number from 0 to 4294967295"
  repeated_id    | "an earlier row has this id"
  bad_name       | "a name has 1 to 255 bytes"
}

pub data Mistake { line: Int, column: Text, problem: Problem }

pub Mistake is Shown {
  fn text(self) -> LogLine { "line {@line}, column {@column}: {@problem.advice}" }
}

pub fn parse(text: Str) -> Catalog {
  var rows = csv.named_reader(text, ',')
  for column in ["id", "name"] {
    if not rows.names.has(column) { fail Mistake { line: 1, column, problem: :missing_column } }
  }

  var known = Catalog.new()
  while rows.next() {
    id = read_cell(rows, "id", parse_id)
    ingredient = Ingredient { name: read_cell(rows, "name", parse_name) }
    if not known.add(id, ingredient) {
      fail Mistake { line: rows.line, column: "id", problem: :repeated_id }
    }
  }

  known
}

// Parses one cell of the current row, and adds its place in the file to any problem.
fn read_cell<T: Owned>(row: csv.Reader, column: Str, parse_cell: fn(Str) -> T fails Problem) -> T {
  cell = row.get(column) else panic("the header has this column")
  parse_cell(cell.trim()) catch problem { fail Mistake { line: row.line, column, problem } }
}

fn parse_id(cell: Str) -> IngredientId {
  u32.of(cell.parse_digits(10) else fail Problem.bad_id) else fail Problem.bad_id
}

fn parse_name(cell: Str) -> Name { Name.of(cell) else fail Problem.bad_name }
