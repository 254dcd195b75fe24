// Finds the nutrients' columns from the file's header.
part of facts_file

// Every other column is a nutrient.
const fixed_columns: [Str] = ["id", "name", "basis", "serving_g", "density_g_per_ml"]

// `position` counts all of the file's columns, from 0.
data NutrientColumn { position: Size, heading: Text, name: Name, unit: NutrientUnit }

fn nutrient_columns(headings: [Text], line: Int) -> List<NutrientColumn> {
  proved require csv.are_nonempty_names_unique(headings)
  claim if succeeds { are_columns_of(result, headings) }
  claim if succeeds {
    every column in result { is_placed(column, headings) }
  }

  for column in fixed_columns {
    if not headings.has(column) { fail Mistake { line, column, problem: :missing_column } }
  }

  var columns = List<NutrientColumn>()
  for at, heading in headings {
    invariant are_columns_of(columns, headings[..at])
    invariant every column in columns { is_placed(column, headings) }

    if fixed_columns.has(heading) { continue }
    column = parse_heading(heading, at)
      else fail Mistake { line, column: heading, problem: :bad_heading }
    if columns.any(earlier => earlier.name == column.name) {
      fail Mistake { line, column: heading, problem: :repeated_nutrient }
    }

    if columns.size == catalog.max_nutrients {
      fail Mistake { line, column: heading, problem: :too_many_nutrients }
    }

    columns.push(column)
  }

  columns
}

// Reads a heading such as "sodium (mg)".
fn parse_heading(heading: Str, position: Size) -> NutrientColumn? {
  claim if result is some(column) {
    column.position == position and column.heading == heading and is_headed(column)
  }

  plain = with_plain_spaces(heading)
  (name, symbol) = (try plain.trim().strip_suffix(")")).cut_last('(')
  NutrientColumn {
    position,
    heading,
    name: try Name.of(name.trim()),
    unit: try NutrientUnit.of(try units.from_symbol(try symbol)),
  }
}

// A pasted heading may have a space that only looks plain, such as a no-break space.
fn with_plain_spaces(text: Str) -> Text {
  claim is_plainly_spaced(result, text)

  var plain = ""
  for c in text.char_list() {
    plain.push_char(if unicode.category(c) is :space_separator { ' ' } else { c })
  }

  plain
}

// ## The format that the claims state, from README.md

// Each heading that isn't a fixed one is a nutrient, in the file's order, and no two share a name.
spec fn are_columns_of(columns: [NutrientColumn], headings: [Text]) -> Bool {
  columns.map(column => column.heading) == headings.filter(heading => not is_fixed(heading))
    and every at, column in columns {
      is_headed(column) and every earlier in 0..at { columns[earlier].name != column.name }
    }
}

spec fn is_fixed(heading: Str) -> Bool {
  heading == "id"
    or heading == "name"
    or heading == "basis"
    or heading == "serving_g"
    or heading == "density_g_per_ml"
}

// With plain spaces, the heading is the nutrient's name, and then its unit in parentheses.
spec fn is_headed(column: NutrientColumn) -> Bool {
  ending = "(".bytes + column.unit.symbol.bytes + ")".bytes
  any plain: Text {
    heading = plain.trim()
    is_plainly_spaced(plain, column.heading)
      and heading.ends_with(ending)
      and heading[..heading.size - ending.size].trim() == column.name
  }
}

// Each Unicode space has become one plain space, and nothing else has changed.
spec fn is_plainly_spaced(plain: Str, written: Str) -> Bool {
  plain.char_list()
    == written.char_list().map(c => if unicode.category(c) is :space_separator { ' ' } else { c })
}

spec fn is_placed(column: NutrientColumn, headings: [Text]) -> Bool {
  headings.find_where(each => each == column.heading) == column.position
}
