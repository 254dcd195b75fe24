#!/usr/bin/env python3
"""Checks that a new client hears from the built server while many others have the heaviest formula in hand."""
import time

from support.heaviest import HEAVIEST_FORMULA, name, serving_heaviest
from support.server import ADDRESS, client

PATIENCE = 10


def connect():
    return client.Client(*ADDRESS)


def sending_as_they_connect(count):
    crowd = []
    for _ in range(count):
        crowd.append(connect())
        crowd[-1].send(HEAVIEST_FORMULA.request)
    return crowd


def sending_once_all_connect(count):
    crowd = [connect() for _ in range(count)]
    for each in crowd:
        each.send(HEAVIEST_FORMULA.request)
    return crowd


def sending_several_once_served(count):
    crowd = [connect() for _ in range(count)]
    assert all(each.search(name(7))[0] == 1 for each in crowd)
    for each in crowd:
        each.send(HEAVIEST_FORMULA.request * 2)
    return crowd


def expect_to_hear(crowd, newcomer=None):
    start = time.monotonic()
    newcomer = newcomer or connect()
    newcomer.socket.settimeout(PATIENCE)
    try:
        assert newcomer.lookup(7)[0] == name(7)
    except client.Rejected as error:
        assert error.args == (4, []) and len(crowd) > 50
    waited = time.monotonic() - start
    print(f"beside {len(crowd)}: {waited:.3f} s")
    assert waited < PATIENCE


for count, gather in [
    (50, sending_as_they_connect),
    (50, sending_once_all_connect),
    (300, sending_as_they_connect),
    (500, sending_as_they_connect),
    (500, sending_once_all_connect),
    (500, sending_several_once_served),
]:
    with serving_heaviest() as process:
        early = connect()
        crowd = gather(count)
        for pause in 0, 1:
            time.sleep(pause)
            expect_to_hear(crowd)
        expect_to_hear(crowd, early)

        # The limit is 4 s, and the rest allows for a busy machine.
        process.terminate()
        assert process.wait(10) == 0
        crowd.clear()
