#!/usr/bin/env python3
"""Stops the built server while it has far more work in hand than a shutdown has time for."""
import time

from support.heaviest import HEAVIEST_FORMULA, HEAVIEST_TOTAL, serving_heaviest
from support.server import ADDRESS, client

with serving_heaviest() as process:
    crowd = {client.Client(*ADDRESS): exchange for exchange in [HEAVIEST_TOTAL] * 300 + [HEAVIEST_FORMULA] * 100}
    for each, exchange in crowd.items():
        each.send(exchange.request)

    # The limit is 4 s, and the rest allows for a busy machine.
    start = time.monotonic()
    process.terminate()
    assert process.wait(10) == 0
    print(f"shutdown: {time.monotonic() - start:.3f} s")

    # A client gets its whole answer, or its connection is closed first.
    for each, exchange in crowd.items():
        assert exchange.reply.startswith(each.input.read())
