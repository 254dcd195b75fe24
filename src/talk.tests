import codec
import ./facts_file

const pantry = """
  id,name,basis,serving_g,density_g_per_ml,fat (g)
  1,Oil,100 ml,14,0.92,92
  """

// A request of each kind. The total is for 15 ml of oil, per 1 of 4 servings. The formula is for 1
// serving of a preparation that makes 4 from that oil.
table Sample | kind: u8 | body: Str {
  lookup     | 1        | "00000001"
  total      | 2        | "01 00000001 0000000000e4e1c0 07 01 03666174 03 01 00000000000f4240 09 00000000003d0900 09"
  search     | 3        | "00000000 036f696c"
  formula    | 4        | "01 01 00 00000001 0000000000e4e1c0 07 01 00000000003d0900 09 01 01 00 00000000000f4240 09 01 03666174 03 00"
}

test "a request with any one byte changed gets a reply of its kind, or an error" {
  known = facts_file.parse(pantry)
  sample = each(Sample.all)
  body = codec.from_hex(sample.body.replace(" ", "")) else panic("not hex")
  expect answer(known, Frame { kind: sample.kind, body }).kind == 0x80 + sample.kind
  for at in 0..body.size {
    for byte in 0..256 {
      var damaged = Frame { kind: sample.kind, body }
      damaged.body[at] = u8(byte)
      kind = answer(known, damaged).kind
      expect kind == 0x80 + sample.kind or kind == 0xff
    }
  }
}
