# The protocol
A client opens a TCP connection and sends requests. Each gets one reply, in order. It may send several without waiting, and split them anywhere. If it sends megabytes, it has to read replies meanwhile, since the server stops reading while a reply can't be sent. A connection that's silent for 60 seconds is closed.

Integers are unsigned and big-endian. Nothing is padded.

## Frames
| Field | Type | |
|-|-|-|
| marker | u8 | Always `F1`. Anything else closes the connection with no reply. |
| kind | u8 | What the body holds |
| size | u32 | The body's size in bytes. In a request, it's at most 65,536. |
| body | | |

## Common fields
| Field | Layout |
|-|-|
| id | u32, from the operator's file |
| name | u8 size, then 1 to 255 bytes of UTF-8 |
| number | u64, in millionths, so 2.5 is 2,500,000. It's at most 10^15, which is a billion units. |
| unit | u8, from the table below |
| quantity | number (more than 0), unit of food. This is an amount of food, such as 100 g. |

| Code | Unit | Of food | Of a nutrient | Exactly |
|-|-|-|-|-|
| 1 | mcg | yes | yes | |
| 2 | mg | yes | yes | |
| 3 | g | yes | yes | |
| 4 | kg | yes | yes | |
| 5 | oz | yes | yes | 28.349523125 g |
| 6 | lb | yes | yes | 453.59237 g |
| 7 | ml | yes | | |
| 8 | l | yes | | |
| 9 | serving | yes | | |
| 10 | kcal | | yes | 4.184 kJ |
| 11 | kJ | | yes | |
| 12 | IU | | yes | It converts to no other unit. |

There are no cups or spoons, since their sizes differ between countries.

A **fact** is one of these. Its quantity is the basis: the amount of food that it describes.

    00                              unknown, which has no number
    01, number, unit, quantity      a verified zero, whose number is 0
    02, number, unit, quantity      a measured amount, or a trace, whose number is 0

A **trace** is there, but is too little to put a number on. No measured amount in a fact is 0, so 02 with the number 0 is always a trace.

## Look up an ingredient
    request, kind 01:  id
    reply, kind 81:    id, name,
                       fact (the serving weight, in g per 1 serving),
                       fact (the density, in g per 1 ml),
                       u16 count, count × (name of a nutrient, fact)

Every nutrient in the operator's file is listed, in the file's order. Any Unicode space in its name is given as a plain one. No value is converted or rounded.

## Total a recipe
    request, kind 02:  u8 count, count × (id, quantity),
                       u8 count, count × (name of a nutrient, unit),
                       basis
    reply, kind 82:    u8 count, count × (name of a nutrient, result),
                       u8 count, count × (id, name)

The request lists the recipe's lines, and then the nutrients to total, each with the unit to give it in. Each list has 1 to 255 entries. An ingredient may be on several lines. A nutrient's name has to match the one that a lookup gives, byte for byte, and one that isn't in the file is unknown in every ingredient.

The **basis** is the amount of food that the totals describe:

    00                              the whole recipe
    01, quantity, quantity          the first quantity, of a recipe that makes the second

So "1 serving, 12 servings" gives totals per serving, and "100 g, 850 g" gives them per 100 g of a loaf that weighs 850 g. The client says how much the recipe makes, since cooking changes its weight.

The reply has a **result** for each nutrient, in the request's order. One may be refused while the others are given.

    01, number, unit, basis         a verified zero: every line's value is one
    02, number, unit, basis         a measured total
    03, u8 count, count × (u8 line, id, u8 gaps)
                                    refused, with every line that's responsible
    04                              too large: it's over a billion of that unit

Lines are counted from 0, and listed in order. The reply ends with the name of each ingredient that a refusal mentions. **Gaps** has a bit for each thing that the line lacks:

| Bit | The line |
|-|-|
| 01 | has no value for the nutrient. No other bit is then set. |
| 02 | needs a serving weight, since just one of its quantity and its value's basis is in servings. |
| 04 | needs a density, since just one of them is a volume. |
| 08 | has its value in a unit that doesn't convert to the one asked for, such as kcal to g. |

A verified zero or a trace adds zero, whatever the line's quantity and the value's basis. So it never has 02 or 04, though it may have 08. A total with a trace in it is never a verified zero: if nothing else adds to it, its result is 02 with the number 0.

### Rounding
Conversions and sums are exact. Each total is rounded once, to the nearest millionth of its unit, and a half goes up. A tiny measured total can round to 0, but its result is still 02, and never a verified zero. Rounding for a label, as the law sets it, is left to the client.

## Total a formula
A formula is a product that's made in stages, such as a custard that goes into a filling that goes into a tart.

    request, kind 04:  u8 count, count × preparation,
                       lines (the product's),
                       u8 count, count × (name of a nutrient, unit),
                       basis
    preparation:       lines, u8 count, count × quantity (its yields)
    lines:             u8 count, count × line
    line:              00, id, quantity        an ingredient
                       01, u8, quantity        a preparation, by number
    reply, kind 84:    laid out as kind 82

There are 0 to 32 preparations, numbered from 0. A preparation may use only earlier ones, and the product may use any. Each has to be used on some line, and may be used on many. Each preparation and the product has at least one line, and there are at most 255 in all. Nothing is kept between requests. The nutrients and the basis work as in a recipe's total, and the basis describes the product.

A preparation's **yields** say how much one batch makes once it's cooked, such as 1200 g and 1.125 l. It has one to three, with at most one weight, one volume and one number of servings. A yield is never worked out from the ingredients. A line that uses a preparation adds its share of the batch, which is the line's quantity over the yield of the same kind. Units of one kind convert as usual, and the share may be more than one batch.

The results are those of one flat recipe of the exactly scaled ingredients. Only the final total is rounded, and only it can be too large. It's a verified zero when every ingredient's line, at any depth, has a verified zero whose unit converts. It's refused when any such line has a gap. The refusal lists each of those once, however often its preparation is used, and never a line that uses a preparation. Lines are counted from 0 through the whole request, in the order sent, including those that use preparations.

## Search by name
    request, kind 03:  u32 skip, u8 size, that many bytes of UTF-8
    reply, kind 83:    u32 matches, u8 count, count × (id, name)

An ingredient matches if its name contains the text, ignoring case and any spaces at the text's ends. An empty text matches them all. Accents count, so a match may not leave out an accent (U+0300 to U+036F) of its last letter, and the dot of İ is one. It may leave out other marks, such as a Thai or Hindi vowel sign. The reply says how many match, and lists up to 100 in the file's order, after leaving out the first `skip`.

## Errors
    reply, kind FF:    u8 code, u8 count, count × id

| Code | Meaning |
|-|-|
| 1 | The frame's kind isn't known. |
| 2 | The body is malformed: it's cut short, has bytes left over, or has a bad name or basis. Or a formula has a line that begins with neither 00 nor 01, or a preparation with no yields, over three, or two of one kind. |
| 3 | The body is over 65,536 bytes. The connection is then closed. |
| 4 | The server is too busy for this connection, which is then closed. This may come before any request. |
| 5 | The ids that follow aren't in the operator's file. Each is listed once, in the order sent. Only this code has any ids. |
| 6 | A unit isn't known, or can't be used there. |
| 7 | A number is 0, or over 10^15. |
| 8 | A recipe, a preparation or a product has no lines, or the request asks for no nutrients. |
| 9 | The basis's two quantities aren't both weights, both volumes or both servings. The finished food has no serving weight or density to convert them by. Or a line measures a preparation in a kind for which it has no yield, even if all its values are zeros or traces. |
| 10 | A line uses a preparation that isn't an earlier one. |
| 11 | No line uses some preparation. This is found just after the product's last line. |
| 12 | There are over 32 preparations, or over 255 lines in all. This is found at the count that goes over. |
