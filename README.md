# Label Formula Lookup Wire
A TCP server that looks up ingredients and totals a recipe's nutrients, in binary records. Every value has its unit and its basis. A total that would count an unknown as zero, or that needs a missing serving weight or density, is refused, and the ingredients responsible are named. PROTOCOL.md has the records, the errors and the rounding.

## Running it
    stet build
    tmp/main --listen 127.0.0.1:9000 --facts examples/facts.csv

There's no sign-in or encryption, so anyone who can reach that address can read the facts. In another terminal, try the example client:

    $ examples/client.py 127.0.0.1:9000 search milk
    2 Whole milk
    (1 of 1)
    $ examples/client.py 127.0.0.1:9000 total 1:250:g 2:0.5:l 4:2:serving 5:1:serving energy:kcal fiber:g per 1:serving of 8:serving
    energy: 181.75 kcal per 1 serving
    fiber: refused
      Vanilla syrup: no value

## The facts file
It's CSV in UTF-8, with a row for each ingredient, as in examples/facts.csv. It's read once, at the start. A mistake in it stops the server, which says on what line.

| Column | Holds |
|-|-|
| `id` | A whole number from 0 to 4294967295, different in each row |
| `name` | 1 to 255 bytes |
| `basis` | The amount of food that the row's values describe, such as `100 g`, `100 ml` or `1 serving` |
| `serving_g`, `density_g_per_ml` | What a serving and a milliliter weigh. Blank or `unknown` if that isn't known. |
| Any other, up to 1,000 | A nutrient, headed by its name and unit, such as `sodium (mg)` |

| A nutrient's cell | Means |
|-|-|
| `12` | A measured amount, in the column's unit and on the row's basis |
| `0.012 g`, `12 per 1 serving`, `0.012 g per 30 g` | The same, with a unit or a basis of its own |
| `zero` | A verified zero. A plain `0` is a mistake, since exports often write it for "no data". |
| blank, or `unknown` | Unknown |

A number is from 0.000001 to 1000000000, with at most six decimal places. PROTOCOL.md lists the units, whose case matters.

## What's proved
- A nutrient gets a total only if the loaded facts have its value for every ingredient in the recipe.
- Given each line's value, a total is refused exactly when one is unknown or can't be converted. The refusal lists every such line, and no other.
- A total is a verified zero exactly when all its values are, and all can be converted.
- Any other total that's given is the exact sum, in the unit and on the basis asked for, rounded once. One that's called too large really is over a billion units.
- When a fact or a total is written into a reply, a number has its unit and basis, and an unknown or a refused total has no amount.
- A request that's read is exactly the next frame of the stream, however that was split.

## What's only tested
Reading the facts file, the units' sizes and codes, decoding a request's fields, handing each line's value and weights to the sum, the bits that give a refusal's reasons, putting a reply's parts together (including the ingredients' names), error replies, search, and that nothing panics. The built server is compared with an independent model on 5,000 random recipes, and is sent the largest requests. The reply for a server that's too busy isn't tested.
