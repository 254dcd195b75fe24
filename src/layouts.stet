// The bytes of the fields that requests and replies share, from PROTOCOL.md. Only claims use these.
import ./totals { Basis }
import ./units { Quantity }

pub spec fn text_bytes(text: Str) -> List<u8> { big_endian_bytes(text.size, 1) + text.bytes }

pub spec fn quantity_bytes(quantity: Quantity) -> List<u8> {
  big_endian_bytes(quantity.amount, 8) + [quantity.unit.code]
}

pub spec fn basis_bytes(basis: Basis) -> List<u8> {
  :portion(portion) = basis else return [0]
  [1] + quantity_bytes(portion.size) + quantity_bytes(portion.made)
}
