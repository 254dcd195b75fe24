#!/usr/bin/env python3
"""Checks that the example client sends the recipe that it was given, whatever nutrients are called."""
import itertools
import subprocess
import sys

from support.server import ADDRESS, client, serving


def total(*words):
    command = [sys.executable, client.__file__, "%s:%d" % ADDRESS, "total", *words]
    return subprocess.run(command, stdout=subprocess.PIPE, text=True, check=True).stdout


# These are made of what the client's other arguments are made of.
PIECES = ["18", "2", "g", "for", "per", "PUFA 18"]
NAMES = ["fat", *PIECES, *map(":".join, itertools.product(PIECES, repeat=2))]

rows = [[id, "Oil", "100 g", "", "", *["9"] * len(NAMES)] for id in (1, 2, 18)]
with serving([f"{name} (g)" for name in NAMES], rows):
    for name in NAMES:
        for wanted in [name, "fat"], ["fat", name]:
            printed = total("1:100:g", "for", *(f"{each}:g" for each in wanted))
            assert printed == "".join(f"{each}: 9 g per recipe\n" for each in wanted), (wanted, printed)
