// The bytes of each request and reply. They're written out by hand from PROTOCOL.md, and use none
// of the server's encoders or tables.
import codec

// ## Frames and common fields

pub fn hex(digits: Str) -> List<u8> {
  codec.from_hex(digits.replace(" ", "")) else panic("not hex")
}

pub fn frame(kind: u8, fields: [List<u8>]) -> List<u8> {
  body = fields.flat_map(field => field)
  concat([[0xf1, kind], u32(body.size).be_bytes(), body])
}

pub fn counted(records: [List<u8>]) -> List<u8> {
  concat([[u8(records.size)], records.flat_map(record => record)])
}

pub fn id(value: u32) -> List<u8> { copy value.be_bytes()[..] }

pub fn name(text: Str) -> List<u8> { concat([[u8(text.size)], text]) }

pub fn number(millionths: u64) -> List<u8> { copy millionths.be_bytes()[..] }

// The units' codes.
pub const mcg: u8 = 1
pub const mg: u8 = 2
pub const g: u8 = 3
pub const kg: u8 = 4
pub const lb: u8 = 6
pub const ml: u8 = 7
pub const liter: u8 = 8
pub const serving: u8 = 9
pub const kcal: u8 = 10

pub fn quantity(whole: u64, unit: u8) -> List<u8> { concat([number(whole * 1_000_000), [unit]]) }

pub const whole_recipe: List<u8> = [0]

pub fn portion(size: [u8], of: [u8]) -> List<u8> { concat([[1], size, of]) }

// ## Requests

pub fn lookup(ingredient: u32) -> List<u8> { frame(1, [id(ingredient)]) }

pub fn search(text: Str, skip: u32) -> List<u8> { frame(3, [copy skip.be_bytes()[..], name(text)]) }

pub fn total(lines: [List<u8>], wanted: [List<u8>], basis: [u8] = whole_recipe) -> List<u8> {
  frame(2, [counted(lines), counted(wanted), copy basis])
}

pub fn line(ingredient: u32, whole: u64, unit: u8) -> List<u8> {
  id(ingredient) + quantity(whole, unit)
}

pub fn want(nutrient: Str, unit: u8) -> List<u8> { concat([name(nutrient), [unit]]) }

pub fn formula(
  preparations: [List<u8>],
  product: [List<u8>],
  wanted: [List<u8>] = [want("energy", kcal)],
  basis: [u8] = whole_recipe,
) -> List<u8> {
  frame(4, [counted(preparations), counted(product), counted(wanted), copy basis])
}

pub fn preparation(lines: [List<u8>], yields: [List<u8>]) -> List<u8> {
  counted(lines) + counted(yields)
}

// A formula's line that uses an ingredient.
pub fn ingredient(id: u32, whole: u64, unit: u8) -> List<u8> {
  concat([[0], line(id, whole, unit)])
}

// A formula's line that uses a preparation.
pub fn prepared(number: u8, whole: u64, unit: u8) -> List<u8> {
  concat([[1, number], quantity(whole, unit)])
}

// ## Replies

pub fn named(ingredient: u32, text: Str) -> List<u8> { id(ingredient) + name(text) }

// A serving weight or a density, in millionths of a gram.
pub fn weight(millionths: u64, per: u8) -> List<u8> {
  concat([[2], number(millionths), [g], quantity(1, per)])
}

pub const unknown_weight: List<u8> = [0]

pub fn totals(results: [List<u8>], blamed: [List<u8>] = []) -> List<u8> {
  frame(0x82, [counted(results), counted(blamed)])
}

pub fn formula_totals(results: [List<u8>], blamed: [List<u8>] = []) -> List<u8> {
  frame(0x84, [counted(results), counted(blamed)])
}

// ## A nutrient's name, with its fact or its result

pub fn unknown(nutrient: Str) -> List<u8> { name(nutrient) + [0] }

pub fn zero(nutrient: Str, unit: u8, basis: [u8] = whole_recipe) -> List<u8> {
  concat([name(nutrient), [1], number(0), [unit], basis])
}

pub fn measured(nutrient: Str, millionths: u64, unit: u8, basis: [u8] = whole_recipe) -> List<u8> {
  concat([name(nutrient), [2], number(millionths), [unit], basis])
}

pub fn refused(nutrient: Str, culprits: [List<u8>]) -> List<u8> {
  concat([name(nutrient), [3], counted(culprits)])
}

pub fn too_large(nutrient: Str) -> List<u8> { name(nutrient) + [4] }

pub fn culprit(line_number: u8, ingredient: u32, gaps: u8) -> List<u8> {
  concat([[line_number], id(ingredient), [gaps]])
}

// The bits of a line's gaps.
pub const no_value: u8 = 0x01
pub const no_serving_weight: u8 = 0x02
pub const no_density: u8 = 0x04
pub const wrong_unit: u8 = 0x08

// ## Errors

pub table ErrorCode   | code: u8 {
  unknown_kind        | 1
  malformed           | 2
  too_long            | 3
  busy                | 4
  no_such_ingredient  | 5
  bad_unit            | 6
  bad_number          | 7
  empty               | 8
  unconvertible       | 9
  no_such_preparation | 10
  unused_preparation  | 11
  too_many            | 12
}

pub fn error(reason: ErrorCode, ids: [u32] = []) -> List<u8> {
  frame(0xff, [[reason.code], counted(ids.map(id))])
}
