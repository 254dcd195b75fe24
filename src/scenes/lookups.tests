// What a client gets for a lookup or a search.
import server/scenarios
import ../main { send, with_server }
import ./fixtures { flour, lemon_juice, milk, oil, stock_cube }
import ./records {
  frame, g, hex, kcal, lookup, measured, mg, ml, name, named, quantity, search, serving, unknown,
  unknown_weight, weight, zero,
}

test "a lookup gives each value with its unit and basis, and an unknown with no number"
    with scenarios {
  with_server(() => {
    expect send("a", hex("f1 01 00000004 00000002")) == frame(0x81, [
      named(milk, "Whole milk"),
      unknown_weight + weight(1_030_000, per: ml),
      hex("0004"),
      measured("energy", 64_000_000, kcal, quantity(100, ml)),
      measured("protein", 3_300_000, g, quantity(100, ml)),
      measured("sodium", 44_000, g, quantity(100, ml)),
      zero("fiber", g, quantity(100, ml)),
    ])
    expect send("a", lookup(stock_cube)) == frame(0x81, [
      named(stock_cube, "Stock cube"),
      unknown_weight + unknown_weight,
      hex("0004"),
      measured("energy", 10_000_000, kcal, quantity(1, serving)),
      measured("protein", 500_000, g, quantity(1, serving)),
      measured("sodium", 900_000_000, mg, quantity(1, serving)),
      unknown("fiber"),
    ])
    expect send("a", lookup(flour))
      .contains(name("Wheat flour") + weight(30_000_000, per: serving) + unknown_weight)
  })
}

test "a lookup gives a trace as a measured 0, with its unit and basis" with scenarios {
  with_server(() => {
    expect send("a", lookup(oil)) == frame(0x81, [
      named(oil, "Sunflower oil") + unknown_weight + unknown_weight,
      hex("0004"),
      measured("energy", 899_000_000, kcal, quantity(100, g)),
      measured("protein", 0, g, quantity(100, g)),
      measured("sodium", 0, mg, quantity(100, g)),
      zero("fiber", g, quantity(100, g)),
    ])
    expect send("a", lookup(lemon_juice)).ends_with(measured("fiber", 0, mg, quantity(1, serving)))
  })
}

test "a lookup names an id that isn't known" with scenarios {
  with_server(() => {
    expect send("a", lookup(99)) == hex("f1 ff 00000006 05 01 00000063")
  })
}

test "a search gives the number of matches, and their ids and names" with scenarios {
  with_server(() => {
    expect send("a", search("flo", skip: 0))
      == frame(0x83, [hex("00000002 02"), named(flour, "Wheat flour"), named(oil, "Sunflower oil")])
    expect send("a", search("", skip: 7))
      == frame(0x83, [hex("00000008 01"), named(stock_cube, "Stock cube")])
    expect send("a", search("rice", skip: 0xffff_ffff)) == frame(0x83, [hex("00000000 00")])
  })
}
