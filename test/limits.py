#!/usr/bin/env python3
"""Sends the built server the largest request of each kind, and the ones with the largest replies.

Then it stops the server while that has far more work in hand than a shutdown has time for.
"""
import concurrent.futures
import threading
import time

from support.heaviest import LINES, MOST, NUTRIENTS, WANTED, chain, name, serving_heaviest
from support.server import ADDRESS, client


def timed(label, call, *arguments):
    start = time.monotonic()
    result = call(*arguments)
    print(f"{label}: {time.monotonic() - start:.3f} s")
    return result


class CrowdClient(client.Client):
    COUNT = 400
    all_sent = threading.Barrier(COUNT + 1, timeout=60)

    def send(self, request):
        super().send(request)
        self.all_sent.wait()


with serving_heaviest() as process:
    server = client.Client(*ADDRESS)
    facts = timed("widest lookup", server.lookup, 0)[3]
    assert facts == [(nutrient, ("measured", (10**6, "g"), (MOST, "l"))) for nutrient in NUTRIENTS]
    assert timed("longest search", server.search, name(7)) == (1, [(7, name(7))])
    assert server.search("") == (255, [(id, name(id)) for id in range(100)])

    sums = [(nutrient, ("measured", (255_000, "g"), None)) for nutrient, _ in WANTED], {}
    assert timed("hardest total", server.total, LINES, WANTED) == sums

    results, names = timed("longest refusal", server.total, LINES, [(n, "IU") for n, _ in WANTED])
    assert results == [(n, ("refused", [(id, id, 8) for id in range(255)])) for n, _ in WANTED]
    assert names == {id: name(id) for id in range(255)}

    try:
        server.total([(1000 + id, used) for id, used in LINES], WANTED)
        raise AssertionError("the ids aren't in the file")
    except client.Rejected as error:
        assert error.args == (5, list(range(1000, 1255)))

    # Each use lengthens the counts of batches, and each ingredient the sum, so a mix is hardest.
    for uses in [1, 2, 3, 7]:
        count = 255 - 32 * uses
        results = [(nutrient, ("measured", (count * 1000, "g"), None)) for nutrient, _ in WANTED]
        start = time.monotonic()
        assert timed(f"formula with {uses} uses", server.formula, *chain(LINES[:count], uses), WANTED) == (results, {})
        assert time.monotonic() - start < 5

    preparations, product = chain(LINES[:223], 1)
    sent = [source for stage, _ in [*preparations, (product, [])] for source, _ in stage]
    culprits = [(at, id, 8) for at, id in enumerate(sent) if not isinstance(id, client.Prepared)]
    results, names = timed("longest refusal of a formula", server.formula, preparations, product, [(n, "IU") for n, _ in WANTED])
    assert results == [(n, ("refused", culprits)) for n, _ in WANTED]
    assert names == {id: name(id) for id in range(223)}

    with concurrent.futures.ThreadPoolExecutor(8) as pool:
        hard = [pool.submit(client.Client(*ADDRESS).total, LINES, WANTED) for _ in range(8)]
        time.sleep(0.1)
        assert timed("search beside eight of the hardest totals", server.search, name(7))[0] == 1
        assert all(future.result() == sums for future in hard)

    with concurrent.futures.ThreadPoolExecutor(CrowdClient.COUNT) as pool:
        crowd = [CrowdClient(*ADDRESS) for _ in range(CrowdClient.COUNT)]
        hard = [pool.submit(each.total, LINES, WANTED) for each in crowd[:300]]
        formulas = [pool.submit(each.formula, *chain(LINES[:191], 2), WANTED) for each in crowd[300:]]
        CrowdClient.all_sent.wait()
        process.terminate()

        # The limit is 4 s, and the rest allows for a busy machine.
        assert timed("shutdown during the hardest totals", process.wait, 10) == 0

        # A client gets its whole answer, or its connection is closed.
        assert all(isinstance(future.exception(), EOFError) or future.result() == sums for future in hard)
        sums = [(nutrient, ("measured", (191_000, "g"), None)) for nutrient, _ in WANTED], {}
        assert all(isinstance(future.exception(), EOFError) or future.result() == sums for future in formulas)
