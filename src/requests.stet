// Decodes a request's frame. PROTOCOL.md has the layouts.
import cursor
import ./catalog { IngredientId }
import ./frames { Frame }

pub type Request = lookup(IngredientId)

// Why a request wasn't answered.
pub table Rejection  | code: u8 {
  unknown_kind       | 1
  malformed          | 2
  too_long           | 3
  busy               | 4
  no_such_ingredient | 5
}

pub fn decode(frame: Frame) -> Request {
  var input = cursor.new(frame.body)
  request = read_request(frame.kind, edit input) catch cursor.Error(_) { fail Rejection.malformed }
  if not input.is_at_end() { fail Rejection.malformed }
  request
}

fn read_request(kind: u8, edit input: cursor.Cursor) -> Request {
  match kind {
    1 => :lookup(input.be32())
    else => fail Rejection.unknown_kind
  }
}
