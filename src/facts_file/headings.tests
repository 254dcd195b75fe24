test "a mistake in the header is reported with its column" {
  expect parse("id\n1\n") fails Mistake { line: 1, column: "name", problem: :missing_column }
  expect parse("{header},{each("fat", "(g)", "fat (ml)", "fat g)", "")}\n") fails Mistake {
    problem: :bad_heading,
    ..,
  }

  expect parse("{header},fat (g),fat (mg)\n") fails Mistake {
    line: 1,
    column: "fat (mg)",
    problem: :repeated_nutrient,
  }

  widest = header + List.filled_by(1000, i => ",n{i} (g)").join("")
  expect parse(widest).nutrients.size == 1000
  expect parse("{widest},fat (g)") fails Mistake { problem: :too_many_nutrients, .. }
}

test "a header that follows blank lines has its own line's number" {
  expect parse("\n\n{header},fat\n") fails Mistake { line: 3, column: "fat", problem: :bad_heading }
}

// Category Zs, copied from the Unicode standard.
const spaces = " \u{a0}\u{1680}\u{2000}\u{2001}\u{2002}\u{2003}\u{2004}\u{2005}\u{2006}\u{2007}"
  + "\u{2008}\u{2009}\u{200a}\u{202f}\u{205f}\u{3000}"

// Returns the nutrients' names, or what's wrong with these headings.
fn outcome(headings: Str) -> Text {
  known = parse("{header},{headings}\n") catch Mistake(mistake) { return mistake.problem.name }
  "{known.nutrients}"
}

test "the kind of space in a heading changes nothing, wherever it is" {
  space = "{spaces.char_list()[each(0..spaces.char_count())]}"
  for headings in ["total fat (g),salt (mg)", "a b (g),ab(g)", "{"x".repeat(253)} y (g)", "(g)"] {
    for at in 0..=headings.size {
      (before, after) = (headings[..at], headings[at..])
      expect outcome(before + space + after) == outcome(before + " " + after)
      expect outcome((before + " " + after).replace(" ", space)) == outcome(before + " " + after)
    }
  }
}

test "each space in a nutrient's name is one plain space, and nothing else is changed" {
  for code in 0..0x10000 {
    c = Char.of(u32(code)) else continue
    expected = if spaces.contains("{c}") { ' ' } else { c }
    expect parse_heading("a{c}{c}b (g)", 0)?.name == "a{expected}{expected}b"
  }
}
