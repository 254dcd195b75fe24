// Finds ingredients by name, for a client that doesn't know their ids.
import unicode
import ./catalog { Catalog, IngredientId, Name }

const page_size = 100

pub data Match { id: IngredientId, name: Name }

// `count` includes the matches that aren't on this page.
pub data Page { count: Size, matches: List<Match> }

// Returns the ingredients whose names contain `text` in any case, in the file's order, apart from
// the first `skip` of them.
pub fn find(known: Catalog, text: Str, skip: Size) -> Page {
  key = unicode.name_key(text)
  var page = Page { count: 0, matches: [] }
  for id, ingredient in known.ingredients {
    if not ingredient.search_key.contains(key) { continue }
    if page.count >= skip and page.matches.size < page_size {
      page.matches.push(Match { id, name: ingredient.name })
    }

    page.count += 1
  }

  page
}
