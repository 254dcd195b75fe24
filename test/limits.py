#!/usr/bin/env python3
"""Sends the built server the largest request of each kind, and the ones with the largest replies."""
import time

from support.heaviest import (
    HEAVIEST_TOTAL, LINES, MOST, NUTRIENTS, WANTED, chain, chained_formula, ingredient_count, name, serving_heaviest,
)
from support.server import ADDRESS, client


def timed(label, call, *arguments):
    start = time.monotonic()
    result = call(*arguments)
    print(f"{label}: {time.monotonic() - start:.3f} s")
    return result


def expect_reply(server, exchange):
    assert server.input.read(len(exchange.reply)) == exchange.reply


def check(server, exchange):
    server.send(exchange.request)
    expect_reply(server, exchange)


with serving_heaviest():
    server = client.Client(*ADDRESS)
    facts = timed("widest lookup", server.lookup, 0)[3]
    assert facts == [(nutrient, ("measured", (10**6, "g"), (MOST, "l"))) for nutrient in NUTRIENTS]
    assert timed("longest search", server.search, name(7)) == (1, [(7, name(7))])
    assert server.search("") == (255, [(id, name(id)) for id in range(100)])

    timed("heaviest total", check, server, HEAVIEST_TOTAL)

    results, names = timed("longest refusal", server.total, LINES, [(n, "IU") for n, _ in WANTED])
    assert results == [(n, ("refused", [(id, id, 8) for id in range(255)])) for n, _ in WANTED]
    assert names == {id: name(id) for id in range(255)}

    try:
        server.total([(1000 + id, used) for id, used in LINES], WANTED)
        raise AssertionError("the ids aren't in the file")
    except client.Rejected as error:
        assert error.args == (5, list(range(1000, 1255)))

    for uses in [1, 2, 3, 7]:
        start = time.monotonic()
        timed(f"formula with {uses} uses", check, server, chained_formula(uses))
        assert time.monotonic() - start < 5

    preparations, product = chain(uses=1)
    sent = [source for stage, _ in [*preparations, (product, [])] for source, _ in stage]
    culprits = [(at, id, 8) for at, id in enumerate(sent) if not isinstance(id, client.Prepared)]
    results, names = timed("longest refusal of a formula", server.formula, preparations, product, [(n, "IU") for n, _ in WANTED])
    assert results == [(n, ("refused", culprits)) for n, _ in WANTED]
    assert names == {id: name(id) for id in range(ingredient_count(uses=1))}

    others = [client.Client(*ADDRESS) for _ in range(8)]
    for each in others:
        each.send(HEAVIEST_TOTAL.request)
    time.sleep(0.1)
    assert timed("search beside eight of the heaviest totals", server.search, name(7))[0] == 1
    for each in others:
        expect_reply(each, HEAVIEST_TOTAL)
