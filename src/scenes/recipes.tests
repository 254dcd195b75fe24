// What a client gets when it asks for a recipe's totals.
import server/scenarios
import ../main { send, with_server }
import ./fixtures { absent, flour, lemon_juice, milk, oil, stock_cube, sugar, syrup }
import ./records {
  culprit, error, frame, g, hex, id, kcal, line, measured, mg, ml, named, no_density,
  no_serving_weight, no_value, number, portion, quantity, refused, serving, too_large, total,
  totals, want, wrong_unit, zero,
}

// ## Totals

test "a recipe is totaled in the units that were asked for" with scenarios {
  with_server(() => {
    lines = [line(flour, 2, serving), line(milk, 206, g), line(sugar, 50, g)]
    expect send("a", total(lines, [want("energy", kcal), want("sodium", mg), want("fiber", g)]))
      == totals([
        measured("energy", 539_900_000, kcal),  // 218.4 + 128 + 193.5
        measured("sodium", 89_200_000, mg),     // 1.2 + 88 + 0
        measured("fiber", 1_620_000, g),        // 1.62 + 0 + 0
      ])
    expect send("a", total(lines[1..], [want("fiber", mg)])) == totals([zero("fiber", mg)])
  })
}

test "a total may be for a portion of what the recipe makes" with scenarios {
  with_server(() => {
    lines = [line(flour, 500, g)]
    wanted = [want("energy", kcal)]
    per_serving = portion(quantity(1, serving), of: quantity(12, serving))
    expect send("a", total(lines, wanted, per_serving))
      == totals([measured("energy", 151_666_667, kcal, per_serving)])

    per_100_g = portion(quantity(100, g), of: quantity(800, g))
    expect send("a", total(lines, wanted, per_100_g))
      == totals([measured("energy", 227_500_000, kcal, per_100_g)])

    expect send("a", total(lines, wanted, portion(quantity(100, g), of: quantity(12, serving))))
      == error(:unconvertible)
    expect send("a", total(lines, wanted, portion(quantity(100, g), of: quantity(0, g))))
      == error(:bad_number)
  })
}

test "a total that's too large has no number" with scenarios {
  with_server(() => {
    expect send("a", total([line(stock_cube, 1_000_000_000, serving)], [want("energy", kcal)]))
      == totals([too_large("energy")])
  })
}

// ## Refusals

test "an unknown refuses its own nutrient's total, and its ingredient is named once"
    with scenarios {
  with_server(() => {
    lines = [line(stock_cube, 1, serving), line(flour, 100, g), line(stock_cube, 2, serving)]
    expect send("a", total(lines, [want("fiber", g), want("sodium", g)])) == totals(
      [
        refused("fiber", [culprit(0, stock_cube, no_value), culprit(2, stock_cube, no_value)]),
        measured("sodium", 2_702_000, g),
      ],
      [named(stock_cube, "Stock cube")],
    )
  })
}

test "a reply names the ingredients behind all its refusals, and no others" with scenarios {
  with_server(() => {
    lines = [line(sugar, 1, g), line(stock_cube, 1, serving), line(flour, 1, ml)]
    expect send("a", total(lines, [want("energy", kcal), want("fiber", g)])) == totals(
      [
        refused("energy", [culprit(2, flour, no_density)]),
        refused("fiber", [culprit(1, stock_cube, no_value), culprit(2, flour, no_density)]),
      ],
      [named(flour, "Wheat flour"), named(stock_cube, "Stock cube")],
    )
  })
}

test "a nutrient that isn't in the file is unknown in every ingredient" with scenarios {
  with_server(() => {
    expect send("a", total([line(sugar, 1, g), line(flour, 1, g)], [want("iron", mg)])) == totals(
      [refused("iron", [culprit(0, sugar, no_value), culprit(1, flour, no_value)])],
      [named(sugar, "White sugar"), named(flour, "Wheat flour")],
    )
  })
}

test "a conversion that can't be made is refused, with the reason" with scenarios {
  with_server(() => {
    lines = [line(milk, 1, serving), line(flour, 1, ml), line(stock_cube, 1, ml), line(sugar, 1, g)]
    expect send("a", total(lines, [want("energy", kcal)])) == totals(
      [
        refused("energy", [
          culprit(0, milk, no_serving_weight),
          culprit(1, flour, no_density),
          culprit(2, stock_cube, no_serving_weight | no_density),
        ]),
      ],
      [named(milk, "Whole milk"), named(flour, "Wheat flour"), named(stock_cube, "Stock cube")],
    )
    expect send("a", total([line(sugar, 1, g)], [want("energy", g)]))
      == totals([refused("energy", [culprit(0, sugar, wrong_unit)])], [named(sugar, "White sugar")])
    expect send("a", total([line(stock_cube, 1, ml)], [want("energy", g)])) == totals(
      [refused("energy", [culprit(0, stock_cube, no_serving_weight | no_density | wrong_unit)])],
      [named(stock_cube, "Stock cube")],
    )
  })
}

// ## Verified zeros

test "a verified zero with no serving weight adds zero, while other values are still refused"
    with scenarios {
  with_server(() => {
    wanted = [want("protein", g), want("energy", kcal), want("fiber", g)]
    expect send("a", total([line(flour, 250, g), line(syrup, 20, g)], wanted)) == totals(
      [
        measured("protein", 25_750_000, g),
        refused("energy", [culprit(1, syrup, no_serving_weight)]),
        refused("fiber", [culprit(1, syrup, no_value)]),
      ],
      [named(syrup, "Vanilla syrup")],
    )
  })
}

test "a verified zero with no density is refused only for its unit" with scenarios {
  with_server(() => {
    wanted = [want("sodium", mg), want("energy", kcal), want("protein", kcal)]
    expect send("a", total([line(sugar, 100, ml)], wanted)) == totals(
      [
        zero("sodium", mg),
        refused("energy", [culprit(0, sugar, no_density)]),
        refused("protein", [culprit(0, sugar, wrong_unit)]),
      ],
      [named(sugar, "White sugar")],
    )
  })
}

test "a refusal doesn't name the ingredients whose values are verified zeros" with scenarios {
  with_server(() => {
    lines = [line(sugar, 100, ml), line(milk, 1, serving), line(syrup, 20, ml)]
    expect send("a", total(lines, [want("protein", g)])) == totals(
      [refused("protein", [culprit(1, milk, no_serving_weight)])],
      [named(milk, "Whole milk")],
    )
  })
}

test "verified zeros that can't be weighed add nothing to a portion" with scenarios {
  with_server(() => {
    lines = [line(sugar, 100, ml), line(milk, 1, serving), line(flour, 100, g)]
    per_serving = portion(quantity(1, serving), of: quantity(4, serving))
    expect send("a", total(lines, [want("fiber", g)], per_serving))
      == totals([measured("fiber", 675_000, g, per_serving)])
  })
}

// ## Traces

test "a trace adds nothing to a recipe" with scenarios {
  with_server(() => {
    wanted = [want("energy", kcal), want("protein", g), want("sodium", mg)]
    expect send("a", total([line(flour, 200, g), line(oil, 50, g)], wanted)) == totals([
      measured("energy", 1_177_500_000, kcal),
      measured("protein", 20_600_000, g),
      measured("sodium", 4_000_000, mg),
    ])
  })
}

test "a trace needs no density, while a measured value still does" with scenarios {
  with_server(() => {
    wanted = [want("protein", g), want("energy", kcal)]
    expect send("a", total([line(flour, 200, g), line(oil, 30, ml)], wanted)) == totals(
      [measured("protein", 20_600_000, g), refused("energy", [culprit(1, oil, no_density)])],
      [named(oil, "Sunflower oil")],
    )
  })
}

test "a trace needs no serving weight, and isn't blamed beside an unknown" with scenarios {
  with_server(() => {
    lines = [line(flour, 100, g), line(lemon_juice, 20, ml), line(syrup, 1, serving)]
    expect send("a", total(lines[..2], [want("fiber", g)]))
      == totals([measured("fiber", 2_700_000, g)])
    expect send("a", total(lines, [want("fiber", g)]))
      == totals([refused("fiber", [culprit(2, syrup, no_value)])], [named(syrup, "Vanilla syrup")])
  })
}

test "a trace's unit has to convert" with scenarios {
  with_server(() => {
    lines = [line(flour, 200, g), line(oil, 50, g)]
    expect send("a", total(lines, [want("protein", kcal)])) == totals(
      [refused("protein", [culprit(0, flour, wrong_unit), culprit(1, oil, wrong_unit)])],
      [named(flour, "Wheat flour"), named(oil, "Sunflower oil")],
    )
  })
}

// ## Errors

test "a recipe with ids that aren't known gets no totals" with scenarios {
  with_server(() => {
    lines = [line(absent[0], 1, g), line(flour, 1, g), line(absent[1], 1, g), line(absent[0], 1, g)]
    expect send("a", total(lines, [want("energy", kcal)]))
      == error(:no_such_ingredient, absent[..2])
  })
}

test "a recipe's units, numbers and counts are checked" with scenarios {
  with_server(() => {
    lines = [line(flour, 1, g)]
    wanted = [want("fiber", g)]
    for unit in [0, kcal, 13] {
      expect send("a", total([line(flour, 1, unit)], wanted)) == error(:bad_unit)
    }

    for unit in [0, ml, serving] {
      expect send("a", total(lines, [want("fiber", unit)])) == error(:bad_unit)
    }

    for amount in [u64(0), 1_000_000_000_000_001, 0xffff_ffff_ffff_ffff] {
      expect send("a", total([concat([id(flour), number(amount), [g]])], wanted))
        == error(:bad_number)
    }

    expect send("a", total([], wanted)) == error(:empty)
    expect send("a", total(lines, [])) == error(:empty)
    expect send("a", total(lines, [want("", g)])) == error(:malformed)
    expect send("a", total(lines, [hex("01 ff 03")])) == error(:malformed)
    expect send("a", total(lines, wanted, basis: [2])) == error(:malformed)

    body = total(lines, wanted)[6..]
    for size in 0..body.size {
      expect send("a", frame(2, [copy body[..size]])) == error(:malformed)
    }
  })
}

test "a recipe with several mistakes gets the error for the first, and its ids come last"
    with scenarios {
  with_server(() => {
    expect send("a", total([line(absent[0], 0, kcal)], [], basis: [2])) == error(:bad_number)
    expect send("a", total([line(absent[0], 1, kcal)], [], basis: [2])) == error(:bad_unit)
    expect send("a", total([line(absent[0], 1, g)], [], basis: [2])) == error(:empty)
    expect send("a", total([line(absent[0], 1, g)], [want("fiber", ml)], basis: [2]))
      == error(:bad_unit)
    expect send("a", total([line(absent[0], 1, g)], [want("fiber", g)], basis: [2]))
      == error(:malformed)
  })
}
