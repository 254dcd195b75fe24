// Which facts files the server starts on, and what it tells the operator about the rest.
import server/scenarios
import ../main { complaint_about, send, with_file }
import ./fixtures { flour, pantry }
import ./records {
  culprit, frame, g, hex, kcal, line, lookup, measured, mg, named, no_value, quantity, refused,
  total, totals, unknown_weight, want,
}

const fixed_headings = "id,name,basis,serving_g,density_g_per_ml"

// These follow on from the pantry's ids.
const pizza: u32 = 9
const olive_oil: u32 = 10
const tortilla: u32 = 11
const cream: u32 = 12
const salt: u32 = 13
const butter: u32 = 14

// ## Encodings

test "a file that isn't UTF-8 is refused with the line that shows it" with scenarios {
  // This is how Excel saves "Crème" on Windows, unless it's asked for UTF-8.
  file = concat([pantry(), "{cream},Cr", [0xe8], "me,100 g,,,,,,\n{salt},Salt,100 g,,,,,,\n"])
  expect complaint_about(file).contains("line 10")
}

test "a file in UTF-16 is called that, and not cut short" with scenarios {
  little_endian = hex("fffe") + pantry().bytes.flat_map(byte => concat([[byte, 0]]))
  big_endian = hex("feff") + pantry().bytes.flat_map(byte => concat([[0, byte]]))
  complaint = complaint_about(each(little_endian, big_endian))
  expect complaint.contains("looks like UTF-16") and complaint.contains("saved as UTF-8")
  expect not complaint.contains("cut short")
}

test "a file in UTF-8 may begin with a byte-order mark" with scenarios {
  with_file(concat([hex("efbbbf"), pantry()]), () => {
    expect send("a", total([line(flour, 100, g)], [want("energy", kcal)]))
      == totals([measured("energy", 364_000_000, kcal)])
  })
}

// ## Line endings

test "a file's lines may end with LF or CRLF" with scenarios {
  line_end = each("\n", "\r\n")
  with_file("{fixed_headings},sodium (mg){line_end}{salt},Salt,100 g,,,38758{line_end}", () => {
    expect send("a", total([line(salt, 10, g)], [want("sodium", mg)]))
      == totals([measured("sodium", 3_875_800_000, mg)])
  })
}

test "a file with no line break at its end is refused, since it may have been cut short"
    with scenarios {
  (ending, last_line) =
    each(("\n{salt},Salt,100 g,,,38", 2), ("\n{salt},Salt,100 g,,,38758", 2), ("", 1))
  complaint = complaint_about("{fixed_headings},sodium (mg){ending}")
  expect complaint.contains("line {last_line}:")
  expect complaint.contains("may have been cut short")
  expect complaint.contains("add a line break")
}

test "a file that's cut inside any line is refused with that line's number" with scenarios {
  lines = ["\u{feff}{fixed_headings}\r\n", "\n", "1,\"Crème\n", "fraîche\",1 g,,\r\n"]
  at = each(0..lines.size)
  file = concat([lines[..at].join(""), lines[at].bytes[..each(0..lines[at].size)]])
  if file.ends_with("\n") { return }
  expect complaint_about(file).contains("line {at + 1}: the file may have been cut short")
}

// ## Quotes

// The pantry, with a pizza base on line 10 and a tortilla on line 12.
fn file_with_names(pizza_name: Str, tortilla_name: Str) -> Text {
  pantry()
    + "{pizza},{pizza_name},100 g,,,270,9,,2\n"
    + "{olive_oil},Olive oil,100 g,,,884,zero,2,zero\n"
    + "{tortilla},{tortilla_name},100 g,,,310,8,600,3\n"
}

test "a quoted name may have a comma or a doubled quote" with scenarios {
  file = file_with_names(`"Pizza base, thin"`, `"Tortilla 12"""`)
  with_file(file.replace("\n", each("\n", "\r\n")), () => {
    expect send("a", total([line(pizza, 100, g)], [want("energy", kcal), want("sodium", mg)]))
      == totals(
        [measured("energy", 270_000_000, kcal), refused("sodium", [culprit(0, pizza, no_value)])],
        [named(pizza, "Pizza base, thin")],
      )
    expect send("a", lookup(tortilla)).contains(named(tortilla, `Tortilla 12"`))
  })
}

test "two stray quotes don't join the rows between them" with scenarios {
  file = file_with_names(`"Pizza base`, `Tortilla 12"`).replace("\n", each("\n", "\r\n"))
  complaint = complaint_about(file)
  expect complaint.contains("line 10:")
  expect complaint.contains("stray quote")
}

test "a line break in a heading, or at the end of a figure, is a mistake" with scenarios {
  (cell, broken, at) = each(("sodium (mg)", "\"sod\nium (mg)\"", 1), ("72", "\"72\n\"", 5))
  expect complaint_about(pantry().replace(cell, broken)).contains("line {at}:")
}

// ## Headings

fn butter_under(headings: Str) -> Text {
  "{fixed_headings},{headings}\n{butter},Butter,100 g,,,81,0.06\n"
}

test "a no-break space in a nutrient's heading is a plain one" with scenarios {
  with_file(
    butter_under("fat~(g),total~sugars (g)".replace("~", each("\u{a0}", "\u{202f}"))),
    () => {
      expect send("a", total([line(butter, 50, g)], [want("fat", g), want("total sugars", g)]))
        == totals([measured("fat", 40_500_000, g), measured("total sugars", 30_000, g)])
      expect send("a", lookup(butter)) == frame(0x81, [
        named(butter, "Butter") + unknown_weight + unknown_weight,
        hex("0002"),
        measured("fat", 81_000_000, g, quantity(100, g)),
        measured("total sugars", 60_000, g, quantity(100, g)),
      ])

      // A name in a request is matched byte for byte.
      expect send("a", total([line(butter, 50, g)], [want("total\u{a0}sugars", g)])) == totals(
        [refused("total\u{a0}sugars", [culprit(0, butter, no_value)])],
        [named(butter, "Butter")],
      )
    },
  )
}

test "headings that differ only in their kind of space are a repeated nutrient" with scenarios {
  complaint = complaint_about(butter_under("fat (g),fat\u{a0}(g)"))
  expect complaint.contains("line 1,")
  expect complaint.contains("an earlier column has this nutrient")
}

test "headings that differ in case are two nutrients" with scenarios {
  with_file(butter_under("fat (g),Fat (g)"), () => {
    expect send("a", total([line(butter, 100, g)], [want("fat", g), want("Fat", g)]))
      == totals([measured("fat", 81_000_000, g), measured("Fat", 60_000, g)])
  })
}

// ## Cells

test "a cell that's only like a trace is refused, and so is a trace as a density" with scenarios {
  cell = each("TRACE", "traces", "<0.5", "2 trace", "trace kcal", "0")
  expect complaint_about(pantry(oil_protein: cell)).contains(`line 7, column "protein (g)"`)
  expect complaint_about(pantry(oil_density: "trace")).contains("line 7, column density_g_per_ml:")
}

test "the advice for a cell that can't be read has both words for a trace" with scenarios {
  expect complaint_about(pantry(oil_protein: "TRACE")).contains("zero, trace, Tr,")
}

// ## The line that a mistake names

// One mistake of each kind that the parser, the CSV reader and the decoder can find.
fn bad_headers() -> List<List<u8>> {
  too_many = List.filled_by(1001, i => ",n{i} (g)").join("")
  [concat(["id,name"]), concat([fixed_headings, ",caf", [0xe9], "ine (g)"])]
    + [",fat", ",fat (g),fat (mg)", ",name", ",\"fat (g)", too_many].map(end => concat([
      fixed_headings,
      end,
    ]))
}

fn bad_rows() -> List<List<u8>> {
  cells = ["x,a,1 g,,,1", "0,a,1 g,,,1", "9999,,1 g,,,1", "9999,a,1,,,1", "9999,a,1 g,0,,1"]
  endings = ["", ",0", ",traces", ",1 kJ", ",1\"", ",\"1\"1", ",\"1", ",1\r1"]
  cells.map(row => concat([row]))
    + endings.map(end => concat(["9999,a,1 g,,", end]))
    + [concat(["9999,a,1 g,,,1", [0xc3]]), concat([[0xff], "9999,a,1 g,,,1"])]
}

type Filler = blank_line | row | row_with_quotes

data Layout { has_bom: Bool, has_crlf: Bool, blanks_first: [Bool; 2], above: [Filler; 3] }

test "any mistake in the file is reported with its own line" (layout: Layout) with scenarios {
  line_end = if layout.has_crlf { "\r\n" } else { "\n" }
  top = (if layout.has_bom { "\u{feff}" } else { "" })
    + line_end.repeat(layout.blanks_first.count(is_blank => is_blank))
  var rows = ["id,name,basis,serving_g,density_g_per_ml,fat (g)", "0,Crème,1 g,,,1"].join(line_end)
  for at, filler in layout.above {
    rows += line_end + match filler {
      :blank_line => ""
      :row => "{at + 1},a,1 g,,,1"
      :row_with_quotes => "{at + 1},\"a,\"\"b\",1 g,,,1"
    }
  }

  (above, mistakes) = each((top, bad_headers()), (top + rows + line_end, bad_rows()))
  file = concat([above, mistakes[each(0..mistakes.size)], line_end, "8888,a,1 g,,,1", line_end])
  (_, after) = complaint_about(file).cut_text("line ")
  expect after?.split_in(ascii_set(",: ")).first() == "{above.count("\n") + 1}"
}
