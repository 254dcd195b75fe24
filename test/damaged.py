#!/usr/bin/env python3
"""Sends the built server damaged requests, and compares each error with a model of PROTOCOL.md."""
import collections
import random

from support.server import ADDRESS, client, serving

IDS = range(3)
FOODS = [range(1, 7), range(7, 9), range(9, 10)]
NUTRIENT_UNITS = [*range(1, 7), 10, 11, 12]
rng = random.Random(1)


def need(condition, code, ids=()):
    if not condition:
        raise client.Rejected(code, list(ids))


def check(kind, body):
    """Raises the error for the request's first mistake, if it has one."""
    record = client.Record(body)

    def read(size):
        field = record.read(size)
        need(len(field) == size, 2)
        return field

    def number(size):
        return int.from_bytes(read(size), "big")

    def text():
        field = read(number(1))
        need(field.decode(errors="ignore").encode() == field, 2)
        return field

    def food():
        need(1 <= number(8) <= 10**15, 7)
        unit = number(1)
        need(1 <= unit <= 9, 6)
        return next(units for units in FOODS if unit in units)

    def entries():
        count = number(1)
        need(count > 0, 8)
        return range(count)

    ids = []
    need(kind in (1, 2, 3), 1)
    if kind == 1:
        ids.append(number(4))
    elif kind == 3:
        number(4)
        text()
    else:
        for _ in entries():
            ids.append(number(4))
            food()
        for _ in entries():
            need(text(), 2)
            need(number(1) in NUTRIENT_UNITS, 6)
        basis = number(1)
        need(basis <= 1, 2)
        need(basis == 0 or food() == food(), 9)
    need(not record.read(), 2)
    missing = dict.fromkeys(id for id in ids if id not in IDS)
    need(not missing, 5, missing)


def any_request():
    def id():
        return rng.choice([*IDS] * 3 + [7, 2**32 - 1]).to_bytes(4, "big")

    def quantity():
        number = rng.choice([1, 10**6, 10**15] * 10 + [0, 10**15 + 1])
        return number.to_bytes(8, "big") + bytes([rng.randint(1, 9)])

    def nutrient():
        return client.pack_text(rng.choice(["fat", "é"])) + bytes([rng.choice(NUTRIENT_UNITS)])

    def counted(entry):
        count = rng.randint(1, 3)
        return bytes([count]) + b"".join(entry() for _ in range(count))

    basis = rng.choice([b"\0", b"\1" + quantity() + quantity()])
    recipe = counted(lambda: id() + quantity()) + counted(nutrient) + basis
    return rng.choice([(1, id()), (3, id() + client.pack_text("é"))] + [(2, recipe)] * 6)


def damaged(kind, body):
    for _ in range(rng.randint(0, 3)):
        at = rng.randint(0, len(body))
        byte = bytes([rng.choice([*range(14), 0x80, 0xFF])])
        body = body[:at] + rng.choice([byte + body[at + 1:]] * 5 + [byte + body[at:], body[at + 1:], b""])
    return rng.choice([kind] * 20 + [rng.randrange(256), rng.randrange(5)]), body


def error_of(call, request):
    try:
        call(*request)
        return None, []
    except client.Rejected as error:
        return error.args


with serving(["fat (g)"], [[id, "Épice", "100 g", "30", "", ["1", "zero", ""][id]] for id in IDS]):
    server = client.Client(*ADDRESS)
    seen = collections.Counter()
    for _ in range(20_000):
        request = damaged(*any_request())
        expected = error_of(check, request)
        assert error_of(server.call, request) == expected, (request, expected)
        seen[expected[0]] += 1

    print(seen)
    assert all(seen[code] > 100 for code in [None, 1, 2, 5, 6, 7, 8, 9])
