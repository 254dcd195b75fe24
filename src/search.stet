// Finds ingredients by name, for a client that doesn't know their ids.
import unicode
import ./catalog { Catalog, Ingredient, IngredientId, Name }

const page_size = 100

pub data Match { id: IngredientId, name: Name }

// `count` includes the matches that aren't on this page.
pub data Page { count: Size, matches: List<Match> }

// Returns the ingredients whose names contain `text` in any case, in the file's order, apart from
// the first `skip` of them.
pub fn find(known: Catalog, text: Str, skip: Size) -> Page {
  key = unicode.name_key(text)
  var page = Page { count: 0, matches: [] }
  for id, ingredient in known.ingredients {
    if not has_match(ingredient, key) { continue }
    if page.count >= skip and page.matches.size < page_size {
      page.matches.push(Match { id, name: ingredient.name })
    }

    page.count += 1
  }

  page
}

fn has_match(ingredient: Ingredient, key: Str) -> Bool {
  if key.is_empty() { return true }
  var start = 0
  while ingredient.search_key.bytes[start..].find_bytes(key) is some(offset) {
    if not leaves_out_accent(ingredient, end: start + offset + key.size) { return true }
    start += offset + 1  // The next match may overlap this one.
  }

  false
}

// Whether the letter before `end` in the ingredient's key has an accent after it.
fn leaves_out_accent(ingredient: Ingredient, end: Size) -> Bool {
  (marks, rest) = unicode.split_prefix_where(ingredient.search_key[end..], is_mark)
  marks.chars.any(mark => mark is '\u{300}'..='\u{36f}')
    or (rest.starts_with("ι") and is_iota_subscript(ingredient.name, at: end + marks.size))
}

fn is_mark(c: Char) -> Bool {
  unicode.category(c) is :nonspacing_mark | :spacing_mark | :enclosing_mark
}

// A key has the letter ι in place of the accent U+0345, as in ᾳ. To tell which the ι at `at` was,
// we make the key again with U+034F for that accent, since it's the same size and a key keeps it.
fn is_iota_subscript(name: Str, at: Size) -> Bool {
  if not name.chars.any(c => c is '\u{345}' | '\u{1f80}'..='\u{1ffc}') { return false }
  unicode.name_key(unicode.nfd(name).replace("\u{345}", "\u{34f}"))[at..].starts_with("\u{34f}")
}
