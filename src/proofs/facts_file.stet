// The invariants behind the claims on `parse`, which follow the reader through the file.
part of facts_file

// `start` has read the header of `text`, and `rows` has gone on from there by `count` rows.
spec fn has_read(rows: csv.Reader, start: csv.Reader, text: Str, count: Int) -> Bool {
  whole = csv.without_bom(text, true)
  all_rows = csv.table_of(whole, ',')
  rows.names == start.names
    and rows.max_cells == start.max_cells
    and rows.separator_byte() == ','
    and not rows.is_exact()
    and 0 <= count < all_rows.size
    and all_rows[0] == rows.names
    and all_rows[count + 1..] == csv.table_of(rows.remaining(), ',')
    and if csv.is_table(rows.remaining(), ',', rows.max_cells) {
      csv.is_table(whole, ',', rows.max_cells)
    }
}

// The claims on `parse` hold of the header, and of one row for each ingredient so far.
spec fn is_loaded_so_far(
  known: Catalog,
  headings: [Text],
  cells: [List<Text>],
  columns: [NutrientColumn],
) -> Bool {
  end = known.ingredients.size + 1
  end <= cells.size
    and has_rows(known, headings, cells[1..end], columns)
    and every row in cells[..end] { is_on_one_line(row) }
}
