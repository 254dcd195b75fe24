#!/usr/bin/env python3
"""Checks that the example client sends just what it was given, and how it shows the answer.

Its bad commands are in slips.py.
"""
import csv
import itertools
import pathlib

from support.commands import run
from support.server import client, serving

HEADER, *EXAMPLE_ROWS = csv.reader(pathlib.Path(client.__file__).with_name("facts.csv").read_text().splitlines())
NUTRIENTS = HEADER[5:]


def answer(*words):
    printed, message = run(words)
    assert message is None, (words, message)
    return printed


# These are made of what the client's other arguments are made of.
PIECES = ["18", "2", "g", "for", "per", "PUFA 18"]
NAMES = ["fat", *PIECES, *map(":".join, itertools.product(PIECES, repeat=2))]

rows = [[id, "Oil", "100 g", "", "", *["9"] * len(NAMES)] for id in (1, 2, 18)]
with serving([f"{name} (g)" for name in NAMES], rows):
    for name in NAMES:
        for wanted in [name, "fat"], ["fat", name]:
            printed = answer("total", "1:100:g", "for", *(f"{each}:g" for each in wanted))
            assert printed == "".join(f"{each}: 9 g per recipe\n" for each in wanted), (wanted, printed)

# A trace is told apart from a verified zero.
with serving(NUTRIENTS, [*EXAMPLE_ROWS, "6,Sunflower oil,100 g,,,899,trace,Tr,zero".split(",")]):
    assert answer("lookup", "6").splitlines()[3:] == [
        "  energy: 899 kcal per 100 g",
        "  protein: 0 g per 100 g (trace)",
        "  sodium: 0 mg per 100 g (trace)",
        "  fiber: 0 g per 100 g (verified zero)",
    ]
    for command in "total", "formula":
        assert answer(command, *"6:50:g for protein:g fiber:g energy:kcal".split()).splitlines() == [
            "protein: 0 g per recipe (trace, or rounded to 0)",
            "fiber: 0 g per recipe (verified zero)",
            "energy: 449.5 kcal per recipe",
        ]
        assert answer(command, *"1:1:mcg for protein:g protein:mcg per 1:g of 1:g".split()).splitlines() == [
            "protein: 0 g per 1 g (trace, or rounded to 0)",
            "protein: 0.103 mcg per 1 g",
        ]

# A search's words are one text, in which a plain space doesn't match a no-break space.
with serving(NUTRIENTS, [*EXAMPLE_ROWS, "6,Oat\xa0milk,100 ml,,,45,1,40,0.8".split(",")]):
    assert answer("search", "  MILK ") == "2 Whole milk\n6 Oat\xa0milk\n(2 of 2)\n"
    assert answer("search", "whole", "milk") == "2 Whole milk\n(1 of 1)\n"
    assert answer("search", "oat", "milk") == "(0 of 0)\n"
    assert answer("search", "milk", "whole") == "(0 of 0)\n"

# Two ingredients may share a name.
with serving(NUTRIENTS, [*EXAMPLE_ROWS, "6,Vanilla syrup,100 g,,,300,zero,4,".split(",")]):
    assert answer("search", "vanilla") == "5 Vanilla syrup\n6 Vanilla syrup\n(2 of 2)\n"
    assert answer(*"total 6:10:g 5:1:serving for energy:kcal fiber:g".split()).splitlines() == [
        "energy: 110 kcal per recipe",
        "fiber: refused",
        "  Vanilla syrup: no value",
        "  Vanilla syrup: no value",
    ]

# A file may have no ingredients.
with serving(NUTRIENTS, []):
    assert answer("search", "") == "(0 of 0)\n"
    assert run(["lookup", "1"]) == ("", "rejected with code 5, ids [1]")

# Unlikely figures are served as they're written.
with serving(NUTRIENTS, ["1,Isolate,100 g,,1030,400,105,1,zero".split(",")]):
    assert answer("total", "1:100:g", "for", "protein:g") == "protein: 105 g per recipe\n"
    assert answer("total", "1:1:ml", "for", "energy:kcal") == "energy: 4120 kcal per recipe\n"
