# The protocol
A client opens a TCP connection and sends requests. Each gets one reply, in order. It may send several without waiting, and split them anywhere. A connection that's silent for 60 seconds is closed.

Integers are unsigned and big-endian. Nothing is padded.

## Frames
| Field | Type | |
|-|-|-|
| marker | u8 | Always `F1`. Anything else closes the connection with no reply. |
| kind | u8 | What the body holds |
| size | u32 | The body's size in bytes. In a request, it's at most 65,536. |
| body | | |

## Common fields
| Field | Layout |
|-|-|
| id | u32, from the operator's file |
| name | u8 size, then 1 to 255 bytes of UTF-8 |

## Look up an ingredient
    request, kind 01:  id
    reply, kind 81:    id, name

## Errors
    reply, kind FF:    u8 code, u8 count, count × id

| Code | Meaning |
|-|-|
| 1 | The frame's kind isn't known. |
| 2 | The body is malformed: it's cut short, or has bytes left over. |
| 3 | The body is over 65,536 bytes. The connection is then closed. |
| 4 | The server is too busy for this connection, which is then closed. This may come before any request. |
| 5 | The ids that follow aren't in the operator's file. Only this code has any ids. |
