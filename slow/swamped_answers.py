#!/usr/bin/env python3
"""Checks that 500 of the heaviest formulas all get their answers, and that new clients get theirs meanwhile.

It takes about five minutes. Run it in an empty folder, with the built server's path in PROGRAM and a free port in PORT.
"""
import pathlib
import select
import sys
import time

sys.path.insert(0, str(pathlib.Path(__file__).resolve().parents[1] / "test"))
from support.heaviest import HEAVIEST_FORMULA, name, serving_heaviest
from support.server import ADDRESS, client

with serving_heaviest():
    waiting = {}
    for _ in range(500):
        each = client.Client(*ADDRESS)
        each.send(HEAVIEST_FORMULA.request)
        waiting[each.socket] = each

    deadline, longest = time.monotonic() + 1800, 0
    while waiting:
        start = time.monotonic()
        assert start < deadline
        assert client.Client(*ADDRESS).lookup(7)[0] == name(7)
        longest = max(longest, time.monotonic() - start)
        assert longest < 10
        for ready in select.select(waiting, [], [], 1)[0]:
            assert waiting.pop(ready).input.read(len(HEAVIEST_FORMULA.reply)) == HEAVIEST_FORMULA.reply
    print(f"longest wait for a lookup: {longest:.3f} s")
