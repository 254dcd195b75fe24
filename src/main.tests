// These tests run the real main on a simulated network and clock. Their records are written out by
// hand from PROTOCOL.md, and use none of the server's encoders.
import codec
import tasks
import server/scenarios { checkpoint, close, send_sigterm, start, write_bytes }

const pantry = """
  id,name,basis,serving_g,density_g_per_ml,energy (kcal),sodium (mg),fiber (g)
  1,Flour,100 g,30,,364,2,2.7
  2,Milk,100 ml,,1.03,64,0.044 g,zero
  3,Sugar,100 g,,,387,zero,zero
  4,Stock cube,1 serving,,,10,900,
  """

const arguments: [Str] = ["--listen", "127.0.0.1:8090", "--facts", "facts.csv"]

fn with_server(scenario: fn()) {
  scenarios.run(main, settings: arguments, files: [("facts.csv", pantry)], scenario)
}

fn hex(digits: Str) -> List<u8> {
  codec.from_hex(digits.replace(" ", "")) else panic("not hex")
}

fn name(text: Str) -> List<u8> { concat([[u8(text.size)], text]) }

fn frame(kind: u8, fields: [List<u8>]) -> List<u8> {
  body = fields.flat_map(field => field)
  concat([[0xf1, kind], u32(body.size).be_bytes(), body])
}

fn id(value: u32) -> List<u8> { copy value.be_bytes()[..] }

fn number(millionths: u64) -> List<u8> { copy millionths.be_bytes()[..] }

// The units' codes.
const mg: u8 = 2
const g: u8 = 3
const ml: u8 = 7
const serving: u8 = 9
const kcal: u8 = 10

fn quantity(whole: u64, unit: u8) -> List<u8> { concat([number(whole * 1_000_000), [unit]]) }

fn measured(millionths: u64, unit: u8, basis: [u8]) -> List<u8> {
  concat([[2], number(millionths), [unit], basis])
}

fn zero(unit: u8, basis: [u8]) -> List<u8> { concat([[1], number(0), [unit], basis]) }

const unknown: List<u8> = [0]

fn lookup(ingredient: u32) -> List<u8> { frame(1, [id(ingredient)]) }

fn error(code: u8) -> List<u8> { frame(0xff, [[code, 0]]) }

// Sends bytes on the named connection, which stays open, and returns what arrives within a second.
fn send(connection: Str, bytes: [u8]) -> List<u8> { write_bytes(connection, bytes, 1s).bytes() }

test "a lookup gives each value with its unit and basis, and an unknown with no number"
    with scenarios {
  with_server(() => {
    expect send("a", hex("f1 01 00000004 00000002")) == frame(0x81, [
      id(2) + name("Milk"),
      unknown + measured(1_030_000, g, quantity(1, ml)),
      hex("0003"),
      name("energy") + measured(64_000_000, kcal, quantity(100, ml)),
      name("sodium") + measured(44_000, g, quantity(100, ml)),
      name("fiber") + zero(g, quantity(100, ml)),
    ])
    expect send("a", lookup(4)) == frame(0x81, [
      id(4) + name("Stock cube"),
      unknown + unknown,
      hex("0003"),
      name("energy") + measured(10_000_000, kcal, quantity(1, serving)),
      name("sodium") + measured(900_000_000, mg, quantity(1, serving)),
      name("fiber") + unknown,
    ])
    expect send("a", lookup(1))
      .contains(name("Flour") + measured(30_000_000, g, quantity(1, serving)) + unknown)
  })
}

test "a lookup names an id that isn't known" with scenarios {
  with_server(() => {
    expect send("a", lookup(99)) == hex("f1 ff 00000006 05 01 00000063")
  })
}

test "a bad request is rejected, and the connection carries on" with scenarios {
  with_server(() => {
    expect send("a", frame(9, [id(1)])) == error(1)
    expect send("a", frame(1, [hex("000001")])) == error(2)
    expect send("a", frame(1, [id(1), hex("00")])) == error(2)
    expect send("a", lookup(1)) == send("b", lookup(1))
  })
}

test "a frame over the limit is rejected before its body arrives" with scenarios {
  with_server(() => {
    expect send("a", frame(9, [List.filled(65_536, u8(0))])) == error(1)
    reply = write_bytes("a", hex("f1 01 00010001"), 1s)
    expect reply.bytes() == error(3)
    expect reply.is_closed()
  })
}

test "another protocol gets no reply, whether it arrives whole or not" with scenarios {
  with_server(() => {
    reply = write_bytes("a", each("G", "GET / HTTP/1.1\r\n\r\n"), 1s)
    expect reply.bytes().is_empty()
    expect reply.is_closed()
  })
}

// Good and bad requests, of every kind.
fn mixed_requests() -> List<List<u8>> {
  [lookup(1), frame(9, [name(" / HTTP/1.1\r\n\r\n")]), lookup(99), frame(1, []), lookup(2)]
}

test "requests get the same replies wherever they are split" with scenarios {
  with_server(() => {
    expected = mixed_requests().flat_map(request => send("whole", request))
    stream = mixed_requests().flat_map(request => request)
    for at in 0..stream.size {
      expect send("halves", stream[..at]) + send("halves", stream[at..]) == expected
    }

    for first in 0..mixed_requests().size {
      requests = mixed_requests()[first..].flat_map(request => request)
      expect requests.flat_map(byte => send("bytes {first}", [byte]))
        == send("all {first}", requests)
    }
  })
}

test "clients that send pieces at the same time each get their own reply" with scenarios {
  with_server(() => {
    requests = mixed_requests()
    expected = requests.map(request => send("alone", request))
    replies = simulate(only: [], () => tasks.map_index(requests.size, i => {
      send("client {i}", requests[i][..3]) + send("client {i}", requests[i][3..])
    }))

    expect replies == expected
  })
}

test "a client that leaves partway through a request affects nobody" with scenarios {
  with_server(() => {
    expected = send("a", lookup(1))
    expect send("b", lookup(2)[..8]).is_empty()
    close("b")
    expect send("b", lookup(1)) == expected
  })
}

test "a shutdown doesn't wait for an idle client" with scenarios {
  with_server(() => {
    expect not send("a", lookup(1)).is_empty()
    since = checkpoint()
    send_sigterm()
    expect since.exit_codes() == [0]
    expect checkpoint().at - since.at < 1000
  })
}
