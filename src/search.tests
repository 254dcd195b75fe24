import ./facts_file

fn catalog_of(names: [Text]) -> Catalog {
  rows = List.filled_by(names.size, i => "{i},{names[i]},1 g,,\n")
  facts_file.parse("id,name,basis,serving_g,density_g_per_ml\n" + rows.join(""))
}

fn Page.ids(self) -> List<IngredientId> { @matches.map(found => found.id) }

test "any part of a name matches, in any case" {
  known = catalog_of(["Crème fraîche", "Sugar", "Brown sugar"])
  expect find(known, "SUGAR", 0).ids() == [1, 2]
  expect find(known, "CRE\u{300}ME", 0).matches == [Match { id: 0, name: "Crème fraîche" }]
  expect find(known, "", 0).ids() == [0, 1, 2]
  expect find(known, "salt", 0) == Page { count: 0, matches: [] }
}

test "pages list every match once" {
  known = catalog_of(List.filled_by(500, i => if i % 2 == 0 { "even" } else { "odd" }))
  pages = [0, 100, 200, 300].map(skip => find(known, "even", skip))
  expect pages.map(page => page.matches.size) == [100, 100, 50, 0]
  expect pages.all(page => page.count == 250)
  expect pages.flat_map(page => page.ids()) == List.filled_by(250, i => u32(2 * i))
}

test "a match doesn't leave out an accent of its last letter, or the dot of İ" {
  known = catalog_of(["Salt", "TAHİN", "TAHİN (tahini)", "\u{1eb8}\u{300}wà", "दूध"])
  expect find(known, each("tahi", "TAHI", "tahin"), 0)
    == Page { count: 1, matches: [Match { id: 2, name: "TAHİN (tahini)" }] }
  expect find(known, each("tah", "tahİ"), 0).ids() == [1, 2]
  expect find(known, "\u{1eb9}", 0) == Page { count: 0, matches: [] }
  expect find(known, "\u{1eb9}\u{300}", 0).ids() == [3]
  expect find(known, "द", 0).ids() == [4]
}

// Each is spelled one way for a name, and another for a search. No two are alike.
table Letter      | in_name: Str      | typed: Str {
  i               | "I"               | "i"
  dotted_i        | "İ"               | "i\u{307}"
  e               | "e"               | "E"
  e_acute         | "E\u{301}"        | "é"
  e_dot           | "\u{1eb8}"        | "e\u{323}"
  e_dot_grave     | "\u{1eb8}\u{300}" | "è\u{323}"
  e_last_accent   | "E\u{36f}"        | "e\u{36f}"
  alpha           | "Α"               | "α"
  alpha_subscript | "\u{1fb3}"        | "α\u{345}"
  da              | "द"               | "द"
  vowel_sign      | "\u{942}"         | "\u{942}"
  da_sign_acute   | "द\u{942}\u{301}" | "द\u{942}\u{301}"
}

fn words_of(size: Int) -> List<List<Letter>> {
  if size == 0 { return [[]] }
  words_of(size - 1).flat_map(start => Letter.all.map(last => start + [last]))
}

test "a name matches exactly when it has the text's letters in a row, each with just its accents" {
  names = words_of(3)
  known = catalog_of(names.map(name => name.map(letter => letter.in_name).join("")))
  for text in words_of(each(0, 1, 2)) {
    expected = known.ingredients.keys().filter(id => {
      [0, 1, 2].any(at => names[id][at..].first_items(text.size) == text)
    })

    page = find(known, text.map(letter => letter.typed).join(""), 0)
    expect (text, page.count) == (text, expected.size)
    expect page.ids() == expected.first_items(100)
  }
}

test "an iota that's a letter of its own isn't an accent, even beside one that is" {
  known = catalog_of(["ελαιόλαδο", "ᾠδαί", "ᾠδαι", "ᾴδω"])
  expect find(known, "ελα", 0).ids() == [0]
  expect find(known, "δα", 0).ids() == [1, 2]
  expect find(known, each("ὠ", "ά"), 0).count == 0
}

test "an empty text matches a name that's only an accent" {
  expect find(catalog_of(["\u{301}"]), "", 0).ids() == [0]
}
