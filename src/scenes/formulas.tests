// What a client gets when it asks for a formula's totals.
import server/scenarios
import ../main { send, with_server }
import ./fixtures { absent, egg, flour, lemon_juice, milk, oil, sugar, syrup }
import ./records {
  counted, culprit, error, formula, formula_totals, frame, g, hex, id, ingredient, kcal, kg, lb,
  line, liter, mcg, measured, mg, ml, named, no_density, no_serving_weight, no_value, number,
  portion, preparation, prepared, quantity, refused, serving, too_large, total, totals, want, zero,
}

fn batter() -> List<List<u8>> {
  [ingredient(flour, 500, g), ingredient(milk, 300, ml), ingredient(egg, 2, serving)]
}

fn dressing() -> List<u8> {
  preparation([ingredient(oil, 90, g), ingredient(lemon_juice, 30, ml)], [quantity(120, g)])
}

// A custard goes into a pastry and into the tart. `in_custard` and `in_tart` are extra last lines.
fn tart(wanted: [List<u8>], in_custard: [List<u8>] = [], in_tart: [List<u8>] = []) -> List<u8> {
  custard = [ingredient(milk, 1, liter), ingredient(egg, 4, serving), ingredient(sugar, 150, g)]
  formula(
    [
      preparation(custard[..] + in_custard, [quantity(1200, g), number(1_125_000) + [liter]]),
      preparation([ingredient(flour, 300, g), prepared(0, 400, g)], [quantity(8, serving)]),
    ],
    [prepared(1, 12, serving), prepared(0, 225, ml)][..] + in_tart,
    wanted,
    per_slice(),
  )
}

fn per_slice() -> List<u8> { portion(quantity(1, serving), of: quantity(12, serving)) }

// ## Totals

test "a formula adds its share of a preparation's batch" with scenarios {
  with_server(() => {
    request = formula(
      [preparation(batter(), [quantity(850, g)])],
      [prepared(0, 200, g), ingredient(sugar, 10, g)],
      [want("energy", kcal), want("protein", g)],
    )
    expect send("a", request)
      == formula_totals([measured("energy", 545_994_118, kcal), measured("protein", 17_411_765, g)])
  })
}

test "a formula's bytes get the same reply whole or one at a time" with scenarios {
  with_server(() => {
    request = hex("f1 04 00000030  01")
      + hex("01  00 00000001 0000000005f5e100 03  01 000000000bebc200 03")
      + hex("01  01 00 0000000002faf080 03")
      + hex("01  06 656e65726779 0a  00")
    reply = hex("f1 84 00000014  01  06 656e65726779  02 00000000056c8cc0 0a 00  00")
    expect send("a", request) == reply
    expect request.flat_map(byte => send("a", [byte])) == reply
  })
}

test "a formula's totals are those of one flat recipe of the scaled ingredients" with scenarios {
  with_server(() => {
    wanted = [want("energy", kcal), want("protein", g), want("fiber", g)]
    results = [
      measured("energy", 224_495_833, kcal, per_slice()),
      measured("protein", 7_257_500, g, per_slice()),
      measured("fiber", 1_012_500, g, per_slice()),
    ]
    expect send("a", tart(wanted)) == formula_totals(results)

    flat = [
      line(flour, 450, g),
      id(milk) + number(700_000) + [liter],
      id(egg) + number(2_800_000) + [serving],
      line(sugar, 105, g),
    ]
    expect send("a", total(flat, wanted, per_slice())) == totals(results)
  })
}

test "only a formula's final total is rounded, or can be too large" with scenarios {
  with_server(() => {
    thirds = [ingredient(flour, 1, g), prepared(0, 1, g)].map(
      only => preparation([only], [quantity(3, g)])
    )
    expect send("a", formula(thirds, [prepared(1, 9, kg)], [want("protein", g)]))
      == formula_totals([measured("protein", 103_000_000, g)])

    silo = preparation([ingredient(flour, 1_000_000, kg)], [quantity(1_000_000, kg)])
    expect send("a", formula([silo], [prepared(0, 100, g)]))
      == formula_totals([measured("energy", 364_000_000, kcal)])
    expect send("a", formula([silo], [prepared(0, 1_000_000, kg)]))
      == formula_totals([too_large("energy")])
  })
}

// ## Refusals, verified zeros and traces

test "a formula's refusal lists the ingredient's line once, at any depth" with scenarios {
  with_server(() => {
    wanted = [want("protein", g), want("energy", kcal), want("fiber", g)]
    extra = [ingredient(syrup, 20, g)]
    (request, at) = each((tart(wanted, in_custard: extra), 3), (tart(wanted, in_tart: extra), 7))
    expect send("a", request) == formula_totals(
      [
        measured("protein", 7_257_500, g, per_slice()),
        refused("energy", [culprit(u8(at), syrup, no_serving_weight)]),
        refused("fiber", [culprit(u8(at), syrup, no_value)]),
      ],
      [named(syrup, "Vanilla syrup")],
    )
  })
}

test "a preparation keeps a verified zero and a gap, and doesn't make a tiny amount into a zero"
    with scenarios {
  with_server(() => {
    cubes = preparation([ingredient(sugar, 100, ml)], [quantity(4, serving)])
    wanted = [want("sodium", mg), want("energy", kcal)]
    expect send("a", formula([cubes], [prepared(0, 1, serving)], wanted)) == formula_totals(
      [zero("sodium", mg), refused("energy", [culprit(0, sugar, no_density)])],
      [named(sugar, "White sugar")],
    )

    speck = preparation([ingredient(flour, 1, mcg)], [quantity(1000, kg)])
    expect send("a", formula([speck], [prepared(0, 1, g)], [want("protein", g)]))
      == formula_totals([measured("protein", 0, g)])
  })
}

test "a trace adds nothing to a formula" with scenarios {
  with_server(() => {
    product = [prepared(0, 40, g), ingredient(flour, 100, g)]
    wanted = [want("protein", g), want("sodium", mg), want("fiber", g)]
    expect send("a", formula([dressing()], product, wanted)) == formula_totals([
      measured("protein", 10_330_000, g),
      measured("sodium", 2_100_000, mg),
      measured("fiber", 2_700_000, g),
    ])
  })
}

test "a total of only traces and verified zeros is a measured 0" with scenarios {
  with_server(() => {
    wanted = [want("fiber", g)]
    results = [measured("fiber", 0, g)]
    expect send("a", total([line(lemon_juice, 20, ml)], wanted)) == totals(results)
    expect send("a", total([line(oil, 50, g), line(lemon_juice, 20, ml)], wanted))
      == totals(results)
    expect send("a", formula([dressing()], [prepared(0, 40, g)], wanted)) == formula_totals(results)
  })
}

// ## Errors and limits

test "a bad formula is rejected, and the connection carries on" with scenarios {
  with_server(() => {
    yields = [quantity(850, g)]
    good = preparation(batter(), yields)
    no_flour = preparation([ingredient(absent[0], 500, g)][..] + batter()[1..], yields)
    sweet = ingredient(sugar, 10, g)
    product = [prepared(0, 200, g), sweet]
    for (request, reply) in [
      (formula([good], [prepared(0, 200, ml), sweet]), error(:unconvertible)),
      (formula([good], [prepared(1, 200, g), sweet]), error(:no_such_preparation)),
      (
        formula([preparation(batter() + [prepared(0, 50, g)], yields)], product),
        error(:no_such_preparation),
      ),
      (formula([good], [sweet]), error(:unused_preparation)),
      (
        formula([preparation(batter(), [quantity(850, g), quantity(2, lb)])], product),
        error(:malformed),
      ),
      (formula([no_flour], product), error(:no_such_ingredient, [absent[0]])),
      (formula([no_flour], [sweet]), error(:unused_preparation)),
      (formula([preparation(batter(), [])], product), error(:malformed)),
      (formula([preparation([], yields)], product), error(:empty)),
      (formula([good], []), error(:empty)),
      (formula([], [concat([[2], line(sugar, 10, g)])]), error(:malformed)),
    ] {
      expect send("a", request) == reply
      expect send("a", formula([good], product))
        == formula_totals([measured("energy", 545_994_118, kcal)])
    }
  })
}

test "a yield is needed even for a preparation whose values are all zeros" with scenarios {
  with_server(() => {
    icing = preparation([ingredient(sugar, 100, g)], [quantity(100, g)])
    expect send("a", formula([icing], [prepared(0, 1, serving)], [want("sodium", mg)]))
      == error(:unconvertible)
  })
}

test "a formula with several mistakes gets the error for the first, and its ids come last"
    with scenarios {
  with_server(() => {
    lines = [ingredient(absent[0], 1, g), ingredient(absent[1], 1, g)]
    yields = [quantity(1, g)]
    first = preparation(lines, yields)
    expect send("a", frame(4, [[33]])) == error(:too_many)
    expect send("a", formula([preparation(lines, List.filled(4, quantity(0, g)))], []))
      == error(:malformed)
    expect send("a", formula([first], [prepared(1, 0, g)])) == error(:no_such_preparation)
    expect send("a", formula([first], [prepared(0, 0, ml)])) == error(:bad_number)
    expect send("a", formula([first], [prepared(0, 1, ml), prepared(1, 1, g)]))
      == error(:unconvertible)
    expect send("a", formula([first], [ingredient(flour, 0, g)])) == error(:bad_number)
    expect send("a", formula([first], lines, wanted: [])) == error(:unused_preparation)
    expect send("a", formula([first], [prepared(0, 1, g)], wanted: [])) == error(:empty)
    expect send("a", formula([first], [ingredient(absent[2], 1, g), prepared(0, 1, g), lines[0]]))
      == error(:no_such_ingredient, absent)
  })
}

test "a formula may have 32 preparations and 255 lines, however they're reused" with scenarios {
  with_server(() => {
    chain = [preparation([ingredient(flour, 100, g)], [quantity(100, g)])][..]
      + List.filled_by(31, before => {
        preparation(List.filled(7, prepared(u8(before), 10, g)), [quantity(70, g)])
      })

    top = prepared(31, 100, g)
    expect send("a", formula(chain, [top]))
      == formula_totals([measured("energy", 364_000_000, kcal)])
    expect send("a", formula(chain, List.filled(37, top)))
      == formula_totals([measured("energy", 13_468_000_000, kcal)])
    expect send("a", formula(chain, List.filled(38, top))) == error(:too_many)
    expect send("a", formula(chain + [chain[0]], [top, prepared(32, 1, g)])) == error(:too_many)

    // The count is enough, with none of its lines.
    expect send("a", frame(4, [counted(chain), [38]])) == error(:too_many)
    expect send("a", frame(4, [counted(chain), [37]])) == error(:malformed)
  })
}
