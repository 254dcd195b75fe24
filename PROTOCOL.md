# The protocol
A client opens a TCP connection and sends requests. Each gets one reply, in order. It may send several without waiting, and split them anywhere. A connection that's silent for 60 seconds is closed.

Integers are unsigned and big-endian. Nothing is padded.

## Frames
| Field | Type | |
|-|-|-|
| marker | u8 | Always `F1`. Anything else closes the connection with no reply. |
| kind | u8 | What the body holds |
| size | u32 | The body's size in bytes. In a request, it's at most 65,536. |
| body | | |

## Common fields
| Field | Layout |
|-|-|
| id | u32, from the operator's file |
| name | u8 size, then 1 to 255 bytes of UTF-8 |
| number | u64, in millionths, so 2.5 is 2,500,000. It's at most 10^15, which is a billion units. |
| unit | u8, from the table below |
| quantity | number (more than 0), unit of food. This is an amount of food, such as 100 g. |

| Code | Unit | Of food | Of a nutrient | Exactly |
|-|-|-|-|-|
| 1 | mcg | yes | yes | |
| 2 | mg | yes | yes | |
| 3 | g | yes | yes | |
| 4 | kg | yes | yes | |
| 5 | oz | yes | yes | 28.349523125 g |
| 6 | lb | yes | yes | 453.59237 g |
| 7 | ml | yes | | |
| 8 | l | yes | | |
| 9 | serving | yes | | |
| 10 | kcal | | yes | 4.184 kJ |
| 11 | kJ | | yes | |
| 12 | IU | | yes | It converts to no other unit. |

There are no cups or spoons, since their sizes differ between countries.

A **fact** is one of these. Its quantity is the basis: the amount of food that it describes.

    00                              unknown, which has no number
    01, number, unit, quantity      a verified zero, whose number is 0
    02, number, unit, quantity      a measured amount

## Look up an ingredient
    request, kind 01:  id
    reply, kind 81:    id, name,
                       fact (the serving weight, in g per 1 serving),
                       fact (the density, in g per 1 ml),
                       u16 count, count × (name of a nutrient, fact)

Every nutrient in the operator's file is listed, in the file's order. Nothing is converted or rounded.

## Errors
    reply, kind FF:    u8 code, u8 count, count × id

| Code | Meaning |
|-|-|
| 1 | The frame's kind isn't known. |
| 2 | The body is malformed: it's cut short, or has bytes left over. |
| 3 | The body is over 65,536 bytes. The connection is then closed. |
| 4 | The server is too busy for this connection, which is then closed. This may come before any request. |
| 5 | The ids that follow aren't in the operator's file. Only this code has any ids. |
