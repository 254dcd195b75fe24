// Every request and reply is a frame: the marker, a kind, the body's size in four bytes, and the
// body.
import server/listener

// This isn't ASCII, and no HTTP, TLS or STUN message begins with it.
const marker: u8 = 0xf1

pub const max_request_size = 65_536

pub data Frame { kind: u8, body: List<u8> }

pub spec fn layout(frame: Frame) -> List<u8> {
  [0xf1, frame.kind] + big_endian_bytes(frame.body.size, 4) + frame.body
}

spec fn is_oversized(header: [u8]) -> Bool { header.size == 6 and big_endian(header[2..]) > 65_536 }

// Waits for a whole frame. Returns none if the client is speaking some other protocol.
pub fn read(edit connection: listener.Connection) -> Frame? {
  // The frame is just the next bytes of the stream, however they were split, and no more are taken.
  claim if succeeds and result is some(frame) {
    connection.consumed == old connection.consumed + layout(frame)
  }

  // It's turned away only for a wrong marker or a body over the limit, or if the connection ends.
  claim if succeeds and result is none {
    any first: u8 {
      first != 0xf1 and connection.consumed == old connection.consumed + [first]
    }
  }

  claim if fails reason {
    listener.Connection.read_exact failed reason
      or (reason is :too_long and is_oversized(connection.consumed[old connection.consumed.size..]))
  }

  // It never waits for a byte that's past the frame's end.
  claim before listener.Connection.read_exact(reading, count) {
    every frame: Frame {
      whole = old connection.consumed + layout(frame)
      if frame.body.size <= 65_536 and reading.consumed.is_prefix_of(whole) {
        reading.consumed.size + count <= whole.size
      }
    }
  }

  if connection.read_exact(1)[0] != marker { return none }
  header = connection.read_exact(5)
  size = header.be32(1) else panic("the header has five bytes")
  if size > max_request_size { fail listener.EndReason.too_long }
  Frame { kind: header[0], body: connection.read_exact(size) }
}

pub fn Frame.bytes(self) -> List<u8> {
  claim result == layout(self)

  var out: List<u8> = [marker, @kind]
  out.put_be32(u32(@body.size))
  out.extend(@body)
  out
}
