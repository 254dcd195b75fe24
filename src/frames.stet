// Every request and reply is a frame: the marker, a kind, the body's size in four bytes, and the
// body.
import server/listener

// This isn't ASCII, and no HTTP, TLS or STUN message begins with it.
const marker: u8 = 0xf1

pub const max_request_size = 65_536

pub data Frame { kind: u8, body: List<u8> }

spec fn layout(frame: Frame) -> List<u8> {
  [marker, frame.kind] + big_endian_bytes(frame.body.size, 4) + frame.body
}

// Waits for a whole frame. Returns none if the client is speaking some other protocol.
pub fn read(edit connection: listener.Connection) -> Frame? {
  // The frame is just the next bytes of the stream, however they were split, and no more are taken.
  claim if succeeds and result is some(frame) {
    connection.consumed == old connection.consumed + layout(frame)
  }

  if connection.read_exact(1)[0] != marker { return none }
  header = connection.read_exact(5)
  size = header.be32(1) else panic("the header has five bytes")
  if size > max_request_size { fail listener.EndReason.too_long }
  Frame { kind: header[0], body: connection.read_exact(size) }
}

pub fn Frame.bytes(self) -> List<u8> {
  claim result == layout(self)

  var out: List<u8> = [marker, @kind]
  out.put_be32(u32(@body.size))
  out.extend(@body)
  out
}
