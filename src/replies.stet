// Encodes each kind of reply. PROTOCOL.md has the layouts.
import ./catalog { Catalog, Fact, Ingredient, IngredientId, Name, Value }
import ./frames { Frame }
import ./layouts { basis_bytes, quantity_bytes, text_bytes }
import ./requests { Query, Rejection }
import ./search { Page }
import ./totals { Basis, Culprit, Gaps, Total }
import ./units { FoodUnit, Millionths, NutrientUnit, Quantity }

// The byte that says what follows it.
table Status    | code: u8 {
  unknown       | 0
  verified_zero | 1
  measured      | 2
  refused       | 3
  too_large     | 4
}

pub fn rejected(reason: Rejection, ids: [IngredientId] = []) -> Frame {
  claim is_rejection(result, reason, ids)

  var body: List<u8> = [reason.code, u8(ids.size)]
  for id in ids { body.put_be32(id) }
  Frame { kind: 0xff, body }
}

pub fn ingredient(id: IngredientId, found: Ingredient, nutrients: [Name]) -> Frame {
  claim is_lookup_reply(result, id, found, nutrients)

  var body = List<u8>()
  body.put_be32(id)
  put_name(edit body, found.name)
  put_weight(edit body, found.weights.serving, per: :serving)
  put_weight(edit body, found.weights.density, per: :milliliter)
  body.put_be16(u16(nutrients.size))
  spec head = body
  for column, nutrient in nutrients {
    invariant body == head + named_facts_bytes(nutrients, found.facts, column)

    put_name(edit body, nutrient)
    put_fact(edit body, found.facts[column])
  }

  Frame { kind: 0x81, body }
}

pub fn matches(page: Page) -> Frame {
  var body = List<u8>()
  body.put_be32(u32(page.count))
  body.push(u8(page.matches.size))
  for found in page.matches {
    body.put_be32(found.id)
    put_name(edit body, found.name)
  }

  Frame { kind: 0x83, body }
}

pub const recipe_kind: u8 = 0x82
pub const formula_kind: u8 = 0x84

// There's one result for each nutrient that the request wants.
pub fn recipe_totals(kind: u8, query: Query, known: Catalog, results: [Total]) -> Frame {
  claim is_totals_reply(result, kind, query, known, results)

  var body: List<u8> = [u8(results.size)]
  for at, total in results {
    invariant body == big_endian_bytes(results.size, 1) + results_bytes(query, results, at)

    put_name(edit body, query.wanted[at].nutrient)
    put_total(edit body, total, query.wanted[at].unit, query.basis)
  }

  blamed = blamed_names(known, results)
  put_names(edit body, blamed)
  Frame { kind, body }
}

// An ingredient's name is sent once, however many totals it holds up.
fn blamed_names(known: Catalog, results: [Total]) -> Map<IngredientId, Name> {
  claim are_the_blamed(result, known, results)

  var blamed = Map<IngredientId, Name>()
  for done, total in results {
    invariant has_only_blamed(blamed, known, results)

    :refused(culprits) = total else continue
    for at, culprit in culprits {
      invariant has_all_blamed(blamed, results[..done])
      invariant every earlier in culprits[..at] { blamed.has(earlier.id) }

      if not blamed.has(culprit.id) { blamed[culprit.id] = known.ingredients[culprit.id].name }
    }
  }

  blamed
}

fn put_names(edit out: List<u8>, names: Map<IngredientId, Name>) {
  claim out == old out + names_bytes(names)

  out.push(u8(names.size))
  for id, name in names {
    invariant out + _rest.entry_list()
        .flat_map(entry => big_endian_bytes(entry.key, 4) + text_bytes(entry.value))
      == old out + names_bytes(names)

    out.put_be32(id)
    put_name(edit out, name)
  }
}

fn put_total(edit out: List<u8>, total: Total, unit: NutrientUnit, basis: Basis) {
  claim out == old out + total_bytes(total, unit, basis)

  match total {
    :verified_zero => put_amount(edit out, :verified_zero, 0, unit)
    :measured(amount) => put_amount(edit out, :measured, amount, unit)
    :refused(culprits) => return put_refusal(edit out, culprits)
    :too_large => return out.push(Status.too_large.code)
  }

  put_basis(edit out, basis)
}

fn put_basis(edit out: List<u8>, basis: Basis) {
  match basis {
    :whole_recipe => out.push(0)
    :portion(portion) => {
      out.push(1)
      put_quantity(edit out, portion.size)
      put_quantity(edit out, portion.made)
    }
  }
}

fn put_refusal(edit out: List<u8>, culprits: [Culprit]) {
  claim out == old out + refusal_bytes(culprits)

  out.push(Status.refused.code)
  out.push(u8(culprits.size))
  for at, culprit in culprits {
    invariant out
      == old out + [3] + big_endian_bytes(culprits.size, 1) + culprits[..at].flat_map(culprit_bytes)

    out.push(u8(culprit.number))
    out.put_be32(culprit.id)
    out.push(gap_bits(culprit.gaps))
  }
}

fn gap_bits(gaps: Gaps) -> u8 {
  claim result == gaps_byte(gaps)

  var bits: u8 = 0
  if gaps.value { bits |= 1 }
  if gaps.serving_weight { bits |= 2 }
  if gaps.density { bits |= 4 }
  if gaps.matching_unit { bits |= 8 }
  bits
}

// A serving weight or a density is sent as a fact too, so that it has its unit and basis.
fn put_weight(edit out: List<u8>, grams: Millionths?, per: FoodUnit) {
  claim out == old out + weight_bytes(grams, per)

  amount = grams else return put_fact(edit out, :unknown)
  basis = Quantity { amount: 1_000_000, unit: per }
  put_fact(edit out, :known(Value { amount: :measured(amount), unit: :gram, basis }))
}

fn put_fact(edit out: List<u8>, fact: Fact) {
  claim out == old out + fact_bytes(fact)

  :known(value) = fact else return out.push(Status.unknown.code)
  match value.amount {
    :verified_zero => put_amount(edit out, :verified_zero, 0, value.unit)

    // A trace has no status of its own, and the nutrient is there, so it's no verified zero.
    :trace => put_amount(edit out, :measured, 0, value.unit)
    :measured(amount) => put_amount(edit out, :measured, amount, value.unit)
  }

  put_quantity(edit out, value.basis)
}

fn put_amount(edit out: List<u8>, status: Status, millionths: Int, unit: NutrientUnit) {
  out.push(status.code)
  out.put_be64(u64(millionths))
  out.push(unit.code)
}

fn put_quantity(edit out: List<u8>, quantity: Quantity) {
  out.put_be64(u64(quantity.amount))
  out.push(quantity.unit.code)
}

fn put_name(edit out: List<u8>, name: Name) {
  out.push(u8(name.size))
  out.extend(name)
}

// ## The layouts that the claims state, from PROTOCOL.md

pub spec fn is_rejection(reply: Frame, reason: Rejection, ids: [IngredientId]) -> Bool {
  reply.kind == 0xff
    and reply.body
      == [reason.code] + big_endian_bytes(ids.size, 1) + ids.flat_map(id => big_endian_bytes(id, 4))
}

pub spec fn is_lookup_reply(
  reply: Frame,
  id: IngredientId,
  found: Ingredient,
  nutrients: [Name],
) -> Bool {
  reply.kind == 0x81
    and reply.body
      == big_endian_bytes(id, 4)
        + text_bytes(found.name)
        + weight_bytes(found.weights.serving, :serving)
        + weight_bytes(found.weights.density, :milliliter)
        + big_endian_bytes(nutrients.size, 2)
        + named_facts_bytes(nutrients, found.facts, nutrients.size)
}

// Each of the first `count` nutrients is followed by its own fact.
spec fn named_facts_bytes(nutrients: [Name], facts: [Fact], count: Int) -> List<u8> {
  range_list(0, count).flat_map(at => {
    if nutrients.get(at) is some(name) and facts.get(at) is some(fact) {
      text_bytes(name) + fact_bytes(fact)
    } else {
      []
    }
  })
}

pub spec fn is_totals_reply(
  reply: Frame,
  kind: u8,
  query: Query,
  known: Catalog,
  results: [Total],
) -> Bool {
  reply.kind == kind and any names: Map<IngredientId, Name> {
    are_the_blamed(names, known, results)
      and reply.body
        == big_endian_bytes(results.size, 1)
          + results_bytes(query, results, results.size)
          + names_bytes(names)
  }
}

// Each of the first `count` results is under the name, and in the unit, that was asked for it.
spec fn results_bytes(query: Query, results: [Total], count: Int) -> List<u8> {
  range_list(0, count).flat_map(at => {
    if query.wanted.get(at) is some(wanted) and results.get(at) is some(total) {
      text_bytes(wanted.nutrient) + total_bytes(total, wanted.unit, query.basis)
    } else {
      []
    }
  })
}

// Every ingredient that a refusal mentions is there, under its own name, and no other is.
spec fn are_the_blamed(names: Map<IngredientId, Name>, known: Catalog, results: [Total]) -> Bool {
  has_all_blamed(names, results) and has_only_blamed(names, known, results)
}

spec fn has_all_blamed(names: Map<IngredientId, Name>, results: [Total]) -> Bool {
  every total in results {
    if total is :refused(culprits) {
      every culprit in culprits { names.has(culprit.id) }
    }
  }
}

spec fn has_only_blamed(names: Map<IngredientId, Name>, known: Catalog, results: [Total]) -> Bool {
  every id, name in names {
    is_blamed(id, results) and known.ingredients.get(id)?.name == name
  }
}

spec fn is_blamed(id: IngredientId, results: [Total]) -> Bool {
  any total in results {
    total is :refused(culprits) and any culprit in culprits { culprit.id == id }
  }
}

spec fn names_bytes(names: Map<IngredientId, Name>) -> List<u8> {
  big_endian_bytes(names.size, 1)
    + names.entry_list().flat_map(entry => big_endian_bytes(entry.key, 4) + text_bytes(entry.value))
}

spec fn total_bytes(total: Total, unit: NutrientUnit, basis: Basis) -> List<u8> {
  match total {
    :verified_zero => amount_bytes(1, 0, unit) + basis_bytes(basis)
    :measured(amount) => amount_bytes(2, amount, unit) + basis_bytes(basis)
    :refused(culprits) => refusal_bytes(culprits)
    :too_large => [4]
  }
}

// So many grams per one of `per`.
spec fn weight_bytes(grams: Millionths?, per: FoodUnit) -> List<u8> {
  amount = grams else return [0]
  amount_bytes(2, amount, :gram) + big_endian_bytes(1_000_000, 8) + [per.code]
}

spec fn fact_bytes(fact: Fact) -> List<u8> {
  :known(value) = fact else return [0]
  match value.amount {
    :verified_zero => amount_bytes(1, 0, value.unit) + quantity_bytes(value.basis)
    :trace => amount_bytes(2, 0, value.unit) + quantity_bytes(value.basis)
    :measured(amount) => amount_bytes(2, amount, value.unit) + quantity_bytes(value.basis)
  }
}

spec fn amount_bytes(status: u8, millionths: Int, unit: NutrientUnit) -> List<u8> {
  [status] + big_endian_bytes(millionths, 8) + [unit.code]
}

spec fn refusal_bytes(culprits: [Culprit]) -> List<u8> {
  [3] + big_endian_bytes(culprits.size, 1) + culprits.flat_map(culprit_bytes)
}

spec fn culprit_bytes(culprit: Culprit) -> List<u8> {
  big_endian_bytes(culprit.number, 1) + big_endian_bytes(culprit.id, 4) + [gaps_byte(culprit.gaps)]
}

spec fn gaps_byte(gaps: Gaps) -> u8 {
  u8(
    Int(gaps.value)
      + 2 * Int(gaps.serving_weight)
      + 4 * Int(gaps.density)
      + 8 * Int(gaps.matching_unit)
  )
}
