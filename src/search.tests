import ./facts_file

fn catalog_of(names: [Text]) -> Catalog {
  rows = List.filled_by(names.size, i => "{i},{names[i]},1 g,,\n")
  facts_file.parse("id,name,basis,serving_g,density_g_per_ml\n" + rows.join(""))
}

fn Page.ids(self) -> List<IngredientId> { @matches.map(found => found.id) }

test "any part of a name matches, in any case" {
  known = catalog_of(["Crème fraîche", "Sugar", "Brown sugar"])
  expect find(known, "SUGAR", 0).ids() == [1, 2]
  expect find(known, "CRE\u{300}ME", 0).matches == [Match { id: 0, name: "Crème fraîche" }]
  expect find(known, "", 0).ids() == [0, 1, 2]
  expect find(known, "salt", 0) == Page { count: 0, matches: [] }
}

test "pages list every match once" {
  known = catalog_of(List.filled_by(500, i => if i % 2 == 0 { "even" } else { "odd" }))
  pages = [0, 100, 200, 300].map(skip => find(known, "even", skip))
  expect pages.map(page => page.matches.size) == [100, 100, 50, 0]
  expect pages.all(page => page.count == 250)
  expect pages.flat_map(page => page.ids()) == List.filled_by(250, i => u32(2 * i))
}

test "a match doesn't leave out an accent of its last letter, or the dot of İ" {
  known = catalog_of(["Salt", "TAHİN", "TAHİN (tahini)", "\u{1eb8}\u{300}wà", "दूध"])
  expect find(known, each("tahi", "TAHI", "tahin"), 0)
    == Page { count: 1, matches: [Match { id: 2, name: "TAHİN (tahini)" }] }
  expect find(known, each("tah", "tahİ"), 0).ids() == [1, 2]
  expect find(known, "\u{1eb9}", 0) == Page { count: 0, matches: [] }
  expect find(known, "\u{1eb9}\u{300}", 0).ids() == [3]
  expect find(known, "द", 0).ids() == [4]
}
