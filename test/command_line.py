#!/usr/bin/env python3
"""Checks that the example client sends just what it was given, and how it shows the answer.

Its bad commands are in slips.py.
"""
import itertools

from support.commands import run
from support.server import serving


def answer(*words):
    printed, message = run(words)
    assert message is None, (words, message)
    return printed


# These are made of what the client's other arguments are made of.
PIECES = ["18", "2", "g", "for", "per", "PUFA 18"]
NAMES = ["fat", *PIECES, *map(":".join, itertools.product(PIECES, repeat=2))]

rows = [[id, "Oil", "100 g", "", "", *["9"] * len(NAMES)] for id in (1, 2, 18)]
with serving([f"{name} (g)" for name in NAMES], rows):
    for name in NAMES:
        for wanted in [name, "fat"], ["fat", name]:
            printed = answer("total", "1:100:g", "for", *(f"{each}:g" for each in wanted))
            assert printed == "".join(f"{each}: 9 g per recipe\n" for each in wanted), (wanted, printed)

rows = [
    [1, "Wheat flour", "100 g", "30", "", "364", "10.3", "2", "2.7"],
    [6, "Sunflower oil", "100 g", "", "", "899", "trace", "Tr", "zero"],
]
with serving(["energy (kcal)", "protein (g)", "sodium (mg)", "fiber (g)"], rows):
    assert answer("lookup", "6").splitlines()[3:] == [
        "  energy: 899 kcal per 100 g",
        "  protein: 0 g per 100 g (trace)",
        "  sodium: 0 mg per 100 g (trace)",
        "  fiber: 0 g per 100 g (verified zero)",
    ]
    for command in "total", "formula":
        assert answer(command, *"6:50:g for protein:g fiber:g energy:kcal".split()).splitlines() == [
            "protein: 0 g per recipe (trace, or rounded to 0)",
            "fiber: 0 g per recipe (verified zero)",
            "energy: 449.5 kcal per recipe",
        ]
        assert answer(command, *"1:1:mcg for protein:g protein:mcg per 1:g of 1:g".split()).splitlines() == [
            "protein: 0 g per 1 g (trace, or rounded to 0)",
            "protein: 0.103 mcg per 1 g",
        ]
