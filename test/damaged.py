#!/usr/bin/env python3
"""Sends the built server damaged requests, and compares each error with a model of PROTOCOL.md."""
import collections
import random

from support.server import ADDRESS, client, serving

IDS = range(3)
FOODS = [range(1, 7), range(7, 9), range(9, 10)]
NUTRIENT_UNITS = [*range(1, 7), 10, 11, 12]
rng = random.Random(1)


def need(condition, code, ids=()):
    if not condition:
        raise client.Rejected(code, list(ids))


def check(kind, body):
    """Raises the error for the request's first mistake, if it has one."""
    record = client.Record(body)

    def read(size):
        field = record.read(size)
        need(len(field) == size, 2)
        return field

    def number(size):
        return int.from_bytes(read(size), "big")

    def text():
        field = read(number(1))
        need(field.decode(errors="ignore").encode() == field, 2)
        return field

    def food():
        need(1 <= number(8) <= 10**15, 7)
        unit = number(1)
        need(1 <= unit <= 9, 6)
        return next(units for units in FOODS if unit in units)

    def entries():
        count = number(1)
        need(count > 0, 8)
        return range(count)

    def ingredient():
        ids.append(number(4))
        food()

    def formula():
        yields, used, line_counts = [], set(), []

        def lines():
            line_counts.append(len(entries()))
            need(sum(line_counts) <= 255, 12)
            for _ in range(line_counts[-1]):
                source = number(1)
                need(source <= 1, 2)
                if source == 0:
                    ingredient()
                    continue
                preparation = number(1)
                need(preparation < len(yields), 10)
                need(food() in yields[preparation], 9)
                used.add(preparation)

        preparations = number(1)
        need(preparations <= 32, 12)
        for _ in range(preparations):
            lines()
            count, kinds = number(1), []
            need(1 <= count <= 3, 2)
            for _ in range(count):
                kinds.append(food())
                need(kinds[-1] not in kinds[:-1], 2)
            yields.append(kinds)
        lines()
        need(len(used) == preparations, 11)

    ids = []
    need(kind in (1, 2, 3, 4), 1)
    if kind == 1:
        ids.append(number(4))
    elif kind == 3:
        number(4)
        text()
    else:
        if kind == 4:
            formula()
        else:
            for _ in entries():
                ingredient()
        for _ in entries():
            need(text(), 2)
            need(number(1) in NUTRIENT_UNITS, 6)
        basis = number(1)
        need(basis <= 1, 2)
        need(basis == 0 or food() == food(), 9)
    need(not record.read(), 2)
    missing = dict.fromkeys(id for id in ids if id not in IDS)
    need(not missing, 5, missing)


def any_request():
    def id():
        return rng.choice([*IDS] * 3 + [7, 2**32 - 1]).to_bytes(4, "big")

    def quantity(units=range(1, 10), good=10):
        number = rng.choice([1, 10**6, 10**15] * good + [0, 10**15 + 1])
        return number.to_bytes(8, "big") + bytes([rng.choice(units)])

    def nutrient():
        return client.pack_text(rng.choice(["fat", "é"])) + bytes([rng.choice(NUTRIENT_UNITS)])

    def counted(entry):
        count = rng.randint(1, 3)
        return bytes([count]) + b"".join(entry() for _ in range(count))

    def formula():
        def line(stage):
            used = quantity(good=100)
            return b"\1" + bytes([rng.randrange(stage)]) + used if stage and rng.random() < 0.7 else b"\0" + id() + used

        def yields():
            kinds = rng.choice([rng.sample(FOODS, rng.choice([1, 2, 3, 3, 3]))] * 9 + [rng.choices(FOODS, k=3)])
            return bytes([len(kinds)]) + b"".join(quantity(units, good=100) for units in kinds)

        count = rng.randint(0, 3)
        stages = [counted(lambda: line(stage)) for stage in range(count + 1)]
        if rng.random() < 0.03:
            # The lines in all are then about as many as are allowed.
            stage, extra = rng.randint(0, count), rng.randint(254, 256) - sum(lines[0] for lines in stages)
            stages[stage] = bytes([min(stages[stage][0] + extra, 255)]) + stages[stage][1:] + line(stage) * extra
        return bytes([count]) + b"".join(lines + yields() for lines in stages[:-1]) + stages[-1]

    basis = rng.choice([b"\0", b"\1" + quantity() + quantity()])
    query = counted(nutrient) + basis
    totals = [(2, counted(lambda: id() + quantity()) + query)] * 6 + [(4, formula() + query)] * 8
    return rng.choice([(1, id()), (3, id() + client.pack_text("é")), *totals])


def damaged(kind, body):
    for _ in range(rng.randint(0, 3)):
        at = rng.randint(0, len(body))
        byte = bytes([rng.choice([*range(14), 32, 33, 0x80, *range(0xFC, 0x100)])])
        body = body[:at] + rng.choice([byte + body[at + 1:]] * 5 + [byte + body[at:], body[at + 1:], b""])
    return rng.choice([kind] * 20 + [rng.randrange(256), rng.randrange(6)]), body


def error_of(call, arguments):
    try:
        call(*arguments)
        return None, []
    except client.Rejected as error:
        return error.args


with serving(["fat (g)"], [[id, "Épice", "100 g", "30", "", ["1", "zero", ""][id]] for id in IDS]):
    server = client.Client(*ADDRESS)
    seen = collections.Counter()
    for _ in range(40_000):
        request = damaged(*any_request())
        expected = error_of(check, request)
        assert error_of(server.call, [client.frame(*request)]) == expected, (request, expected)
        seen[expected[0]] += 1

    print(seen)
    assert all(seen[code] > 100 for code in [None, 1, 2, 5, 6, 7, 8, 9, 10, 11, 12])
