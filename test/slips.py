#!/usr/bin/env python3
"""Checks that the example client refuses each bad command, and says why.

It's given some likely slips, every command that's one word away from a good one, and some that are too long. The usage
is restated here as a pattern. A command that doesn't match it gets no answer, and one that does is sent.
"""
import re

from support.commands import run
from support.server import ADDRESS, client, serving

LIKELY_SLIPS = {
    "total 1:100g for energy:kcal": "'1:100g' isn't ID:AMOUNT:UNIT",
    "total 1:1:cup for energy:kcal": "'cup' isn't a unit. The units are mcg, mg, g, kg, oz, lb, ml, l, serving, kcal, kJ, IU",
    "total 1:-1:g for energy:kcal": "'-1' isn't an amount, which is from 0.000001 to 1000000000, with at most six decimal places",
    "total 1:1:g for energy": "'energy' isn't NUTRIENT:UNIT",
    "total P0:1:g for energy:kcal": "'P0' isn't an id, which is a whole number from 0 to 4294967295",
    "formula P300:1:g for energy:kcal": "'300' isn't a preparation's number, which is a whole number from 0 to 255",
    "total 1:100:g for energy:kcal per 1:serving xx 8:serving": "'per' isn't NUTRIENT:UNIT",
    "lookup milk": "'milk' isn't an id, which is a whole number from 0 to 4294967295",
    "lookup 1 2": client.__doc__,
}

# Each pair has some values that fit in a request, and some that don't.
IDS = ["0", "1", "4294967295"], ["4294967296", "-1", "1.0", "1_0", "²", "milk", "", "9" * 5000]
PREPARATIONS = ["P0", "P255"], ["P256", "P", "P-1", "p0"]
AMOUNTS = (
    ["0", "1", ".5", "1e3", "0.000001", "1.0000000", "18446744073709.551615"],
    ["18446744073709.551616", "-1", "0.0000001", "1." + "0" * 40 + "1", "1,5", "nan", "inf", "1e999999999", "1e-999999999", ""],
)
UNITS = ["g", "kcal"], ["cup", "G", ""]
NAMES = ["fat", "x" * 255], ["x" * 256, "é" * 128, "\udcff"]


def words(*fields):
    first = sum(fields[0], [])
    return [f"{value}:{rest}" for value in first for rest in words(*fields[1:])] if fields[1:] else first


def fitting(field):
    return "(%s)" % "|".join(map(re.escape, field[0]))


TEXT = "[!-~²]{0,255}"
QUANTITY = f"{fitting(AMOUNTS)}:{fitting(UNITS)}"
LINES = f"( ({fitting(IDS)}|{fitting(PREPARATIONS)}):{QUANTITY})+"
QUERY = f" for( {TEXT}:{fitting(UNITS)})+( per {QUANTITY} of {QUANTITY})?"
USAGE = re.compile("|".join([
    "search [ -~²]{0,255}",
    f"lookup {fitting(IDS)}",
    f"total( {fitting(IDS)}:{QUANTITY})+{QUERY}",
    f"formula({LINES} yields( {QUANTITY})+ then)*{LINES}{QUERY}",
]))

GRAM, ONE = (["1:g"], []), (["1"], [])
WORDS = [
    *"search lookup total formula for per of yields then 1:1g 1:1:1:g".split(),
    *words(IDS), *words(IDS, GRAM), *words(PREPARATIONS, GRAM),
    *words(AMOUNTS, UNITS), *words(ONE, AMOUNTS, UNITS), *words(NAMES), *words(NAMES, UNITS),
]


def expect_refused(command, **where):
    printed, message = run(command, **where)
    assert not printed and isinstance(message, str) and message, (command, where, printed, message)


def expect_sent(command):
    printed, message = run(command)
    assert printed if message is None else message.startswith("rejected with code"), (command, message)


def near(command):
    for at in range(len(command) + 1):
        yield command[:at]
        yield command[:at] + command[at + 1:]
        for word in WORDS:
            yield command[:at] + [word] + command[at:]
            yield command[:at] + [word] + command[at + 1:]


with serving(["fat (g)"], [[id, "Oil", "100 g", "", "", "99"] for id in (0, 1, 10)]):
    for slip, message in LIKELY_SLIPS.items():
        assert run(slip.split()) == ("", message), slip

    for command in [
        "search oil",
        "lookup 1",
        "total 1:1:g for fat:g per 1:g of 1:g",
        "formula 1:1:g yields 1:g then P0:1:g for fat:g",
    ]:
        for slip in near(command.split()):
            (expect_sent if USAGE.fullmatch(" ".join(slip)) else expect_refused)(slip)

    for count, expect in (255, expect_sent), (256, expect_refused):
        expect(["total", *["1:1:g"] * count, "for", "fat:g"])
        expect(["total", "1:1:g", "for", *["fat:g"] * count])
        expect(["formula", *["1:1:g"] * count, "for", "fat:g"])
        expect(["formula", "1:1:g", "yields", *["1:g"] * count, "then", "P0:1:g", "for", "fat:g"])
        expect(["formula", *["1:1:g", "yields", "1:g", "then"] * count, "P0:1:g", "for", "fat:g"])
    expect_refused(["total", "1:1:g", "for", *["x" * 255 + ":g"] * 255])

    host, port = ADDRESS
    for address in host, f"{host}:", f"{host}:x", f"{host}:{port + 65536}", f"{host}:0", f"127..1:{port}":
        expect_refused(["lookup", "1"], address=address)
