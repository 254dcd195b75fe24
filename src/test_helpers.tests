// What the tests of several modules share.
import ./units { Quantity }

// Reads text such as "100 g".
pub fn quantity(text: Str) -> Quantity { units.parse_quantity(text) else panic("not a quantity") }
