// With names at the ends of the rows, two quotes can join rows in several ways.
const plain_file = """
  id,basis,serving_g,density_g_per_ml,fat (g),name
  1,1 g,,,,a
  2,2 g,3,,4,b

  3,5 g,,6,7,c

  """

fn expect_line_break(file: Str, line: Int) {
  complaint = "it has {parse(file).ingredients.size} ingredients" catch mistake { "{mistake}" }
  expect complaint.starts_with("line {line}:") and complaint.contains("stray quote")
}

test "wherever two quotes stray, a file that loads gives each line the ingredient that it has alone" {
  for second in 0..plain_file.size {
    for first in 0..=second {
      file = "{plain_file[..first]}\"{plain_file[first..second]}\"{plain_file[second..]}"
      known = parse(file) catch _ { continue }
      lines = file.lines()
      expect known.ingredients.entry_list()
        == lines[1..].flat_map(line => parse("{lines[0]}\n{line}\n").ingredients.entry_list())
    }
  }
}

test "a line break in any cell is blamed on that cell's first line, whatever it does to the rest" {
  file = each("", "\u{feff}\n") + plain_file.replace("\n", each("\n", "\r\n"))
  for start in 0..file.size {
    if start > 0 and file[start - 1] is not ',' | '\n' { continue }
    (before, rest) = (file[..start], file[start..])
    line = before.count("\n") + 1

    // The cell's quote is closed anywhere on a later line, or never.
    for end in rest.find_or_end('\n') + 1..rest.size {
      expect_line_break("{before}\"{rest[..end]}\"{rest[end..]}", line)
    }

    expect_line_break("{before}\"{rest}", line)

    // These add cells, so a row is too long as well, and a header may repeat a name.
    for cells in ["x\rx,", "\"\r\",", "\"\n\",\"\n\","] {
      expect_line_break(before + cells + rest, line)
    }
  }
}
