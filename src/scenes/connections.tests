// How the server treats a connection, whatever its requests ask for.
import tasks
import server/listener
import server/scenarios { close, wait, write_bytes }
import ../facts_file
import ../main { send, with_server }
import ../talk
import ./fixtures { absent, flour, milk, pantry, stock_cube }
import ./records {
  error, formula, frame, g, hex, id, ingredient, line, lookup, mg, ml, name, preparation, prepared,
  quantity, search, serving, total, want,
}

// ## Bad frames

test "a bad request is rejected, and the connection carries on" with scenarios {
  with_server(() => {
    expect send("a", frame(9, [id(flour)])) == error(:unknown_kind)
    expect send("a", frame(1, [hex("000001")])) == error(:malformed)
    expect send("a", frame(1, [id(flour), hex("00")])) == error(:malformed)
    expect send("a", lookup(flour)) == send("b", lookup(flour))
  })
}

test "a frame over the limit is rejected before its body arrives" with scenarios {
  with_server(() => {
    expect send("a", frame(9, [List.filled(65_536, u8(0))])) == error(:unknown_kind)
    reply = write_bytes("a", hex("f1 01 00010001"), 1s)
    expect reply.bytes() == error(:too_long)
    expect reply.is_closed()
  })
}

test "another protocol gets no reply, whether it arrives whole or not" with scenarios {
  with_server(() => {
    reply = write_bytes(
      "a",
      each(
        hex("47"),
        concat(["POST / HTTP/1.1\r\n\r\n", lookup(flour)]),
        hex("16 0301 0200 01"),
        hex("0001 0000 2112a442"),
      ),
      1s,
    )
    expect reply.bytes().is_empty()
    expect reply.is_closed()
  })
}

test "a frame that has STUN's magic number in the same place is still answered" with scenarios {
  with_server(() => {
    request = frame(9, [hex("a442"), List.filled(0x2110, u8(0))])
    expect request[4..8] == hex("2112a442")
    expect send("a", request) == error(:unknown_kind)
    expect send("b", request[..7]) + send("b", request[7..]) == error(:unknown_kind)
  })
}

// ## Requests in pieces

// Good and bad requests, of every kind.
fn mixed_requests() -> List<List<u8>> {
  [
    lookup(flour),
    frame(9, [name(" / HTTP/1.1\r\n\r\n")]),
    lookup(absent[0]),
    frame(1, []),
    search("milk", skip: 0),
    total(
      [line(flour, 2, serving), line(stock_cube, 1, serving)],
      [want("sodium", mg), want("fiber", g)],
    ),
    formula(
      [preparation([ingredient(stock_cube, 1, serving)], [quantity(500, ml)])],
      [prepared(0, 200, ml), ingredient(flour, 10, g)],
      [want("sodium", mg), want("fiber", g)],
    ),
    formula([], [prepared(0, 1, g)]),
    lookup(milk),
  ]
}

test "requests get the same replies wherever they are split" with scenarios {
  with_server(() => {
    expected = mixed_requests().flat_map(request => send("whole", request))
    stream = mixed_requests().flat_map(request => request)
    for at in 0..stream.size {
      expect send("halves", stream[..at]) + send("halves", stream[at..]) == expected
    }

    for first in 0..mixed_requests().size {
      requests = mixed_requests()[first..].flat_map(request => request)
      expect requests.flat_map(byte => send("bytes {first}", [byte]))
        == send("all {first}", requests)
    }
  })
}

test "a request may pause partway, and doesn't hold up the reply before it" with scenarios {
  with_server(() => {
    expect send("a", lookup(flour) + lookup(milk)[..7]) == send("b", lookup(flour))
    wait(50s)
    expect send("a", lookup(milk)[7..]) == send("c", lookup(milk))
  })
}

// test/half_closed.py has a client that closes its sending side instead, which a scene can't do.
test "a request that's never finished gets no reply, and its connection is closed after 60 seconds"
    with scenarios {
  with_server(() => {
    expected = send("alone", lookup(flour))
    expect send("a", lookup(flour) + lookup(milk)[..7]) == expected
    before = write_bytes("a", [], 59s)
    expect before.bytes().is_empty() and not before.is_closed()
    after = write_bytes("a", [], 2s)
    expect after.bytes().is_empty() and after.is_closed()
  })
}

test "a frame that ends the connection doesn't lose or overtake the replies before it"
    with scenarios {
  with_server(() => {
    (ending, goodbye) = each((hex("f1 01 00010001"), error(:too_long)), (hex("47"), hex("")))
    expected = send("alone", lookup(flour)) + goodbye
    stream = lookup(flour) + ending
    for at in 0..stream.size {
      expect send("cut {at}", stream[..at]) + send("cut {at}", stream[at..]) == expected
    }
  })
}

test "clients that send pieces at the same time each get their own reply" with scenarios {
  with_server(() => {
    requests = mixed_requests()
    expected = requests.map(request => send("alone", request))
    replies = simulate(only: [], () => tasks.map_index(requests.size, i => {
      send("client {i}", requests[i][..3]) + send("client {i}", requests[i][3..])
    }))

    expect replies == expected
  })
}

test "a client that leaves partway through a request affects nobody" with scenarios {
  with_server(() => {
    expected = send("a", lookup(flour))
    expect send("b", lookup(milk)[..8]).is_empty()
    close("b")
    expect send("b", lookup(flour)) == expected
  })
}

// ## A full server

// A scene's machine has room for thousands of clients, so this is the server with room for two.
// test/busy.py fills the real one.
fn serve_two_clients() -> u8 {
  known = facts_file.parse(pantry()) catch _ { panic("the pantry is valid") }
  has_listened = listener.serve(
    "127.0.0.1",
    8090,
    listener.Options { ..talk.options, max_connections: 2 },
    _ => {},
    connection => talk.handle_connection(edit connection, known),
    talk.send_goodbye,
  )
  if has_listened { 0 } else { 1 }
}

test "a full server says that it's too busy, and goes on serving the clients that it has"
    with scenarios {
  scenarios.run(serve_two_clients, () => {
    expected = send("a", lookup(flour))
    expect expected.contains(name("Wheat flour"))
    expect send("b", lookup(flour) + lookup(flour)[..7]) == expected

    reply = write_bytes("c", each(lookup(flour), lookup(flour)[..7], hex("")), 1s)
    expect reply.bytes() == error(:busy)
    expect reply.is_closed()

    expect send("a", lookup(flour)) == expected
    expect send("b", lookup(flour)[7..]) == expected
    close("a")
    wait(1s)
    expect send("d", lookup(flour)) == expected
  })
}
