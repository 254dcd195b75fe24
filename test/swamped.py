#!/usr/bin/env python3
"""Checks that a new client hears from the built server while many others have the heaviest formula in hand."""
import time

from support.heaviest import heaviest_formula, name, serving_heaviest
from support.server import ADDRESS, client

PATIENCE = 10
FORMULA = heaviest_formula()


def connect():
    return client.Client(*ADDRESS)


def sending_as_they_connect(count):
    crowd = []
    for _ in range(count):
        crowd.append(connect())
        crowd[-1].send(FORMULA)
    return crowd


def expect_to_hear(crowd, newcomer=None):
    start = time.monotonic()
    newcomer = newcomer or connect()
    newcomer.socket.settimeout(PATIENCE)
    try:
        assert newcomer.lookup(7)[0] == name(7)
    except client.Rejected as error:
        assert error.args == (4, []) and len(crowd) > 50
    waited = time.monotonic() - start
    print(f"beside {len(crowd)}: {waited:.3f} s")
    assert waited < PATIENCE


for count in 300, 50:
    with serving_heaviest():
        early = connect()
        crowd = sending_as_they_connect(count)
        time.sleep(1)
        expect_to_hear(crowd)
        expect_to_hear(crowd, early)
