#!/usr/bin/env python3
"""Gives the example client every command that's one word away from a good one, and some that are too long.

The usage is restated here as a pattern. A command that doesn't match it gets no answer, and one that does is sent.
"""
import contextlib
import io
import pathlib
import re
import sys

from support.server import ADDRESS, client, serving

SERVER = "%s:%d" % ADDRESS
CODE = compile(pathlib.Path(client.__file__).read_text(encoding="utf-8"), client.__file__, "exec")

# Each pair has some values that fit in a request, and some that don't.
IDS = ["0", "1", "4294967295"], ["4294967296", "-1", "1.0", "1_0", "²", "milk", "", "9" * 5000]
PREPARATIONS = ["P0", "P255"], ["P256", "P", "P-1", "p0"]
AMOUNTS = (
    ["0", "1", ".5", "1e3", "0.000001", "1.0000000", "18446744073709.551615"],
    ["18446744073709.551616", "-1", "0.0000001", "1." + "0" * 40 + "1", "1,5", "nan", "inf", "1e999999999", "1e-999999999", ""],
)
UNITS = ["g", "kcal"], ["cup", "G", ""]
NAMES = ["fat", "x" * 255], ["x" * 256, "é" * 128, "\udcff"]


def words(*fields):
    first = sum(fields[0], [])
    return [f"{value}:{rest}" for value in first for rest in words(*fields[1:])] if fields[1:] else first


def fitting(field):
    return "(%s)" % "|".join(map(re.escape, field[0]))


TEXT = "[!-~²]{0,255}"
QUANTITY = f"{fitting(AMOUNTS)}:{fitting(UNITS)}"
LINES = f"( ({fitting(IDS)}|{fitting(PREPARATIONS)}):{QUANTITY})+"
QUERY = f" for( {TEXT}:{fitting(UNITS)})+( per {QUANTITY} of {QUANTITY})?"
USAGE = re.compile(re.escape(SERVER) + " (%s)" % "|".join([
    "search [ -~²]{0,255}",
    f"lookup {fitting(IDS)}",
    f"total( {fitting(IDS)}:{QUANTITY})+{QUERY}",
    f"formula({LINES} yields( {QUANTITY})+ then)*{LINES}{QUERY}",
]))

GRAM, ONE = (["1:g"], []), (["1"], [])
WORDS = [
    *"search lookup total formula for per of yields then 1:1g 1:1:1:g".split(),
    *words(IDS), *words(IDS, GRAM), *words(PREPARATIONS, GRAM),
    *words(AMOUNTS, UNITS), *words(ONE, AMOUNTS, UNITS), *words(NAMES), *words(NAMES, UNITS),
]


def run(arguments):
    """Returns what's printed, and the message that the client exits with. A traceback fails the script."""
    sys.argv = [client.__file__, *arguments]
    with contextlib.redirect_stdout(io.StringIO()) as output:
        try:
            exec(CODE, {"__name__": "__main__"})
        except SystemExit as exit:
            return output.getvalue(), exit.code
    return output.getvalue(), None


def expect_refused(arguments):
    printed, message = run(arguments)
    assert not printed and isinstance(message, str) and message, (arguments, printed, message)


def expect_sent(arguments):
    printed, message = run(arguments)
    assert printed if message is None else message.startswith("rejected with code"), (arguments, message)


def near(command):
    for at in range(len(command) + 1):
        yield command[:at]
        yield command[:at] + command[at + 1:]
        for word in WORDS:
            yield command[:at] + [word] + command[at:]
            yield command[:at] + [word] + command[at + 1:]


with serving(["fat (g)"], [[id, "Oil", "100 g", "", "", "99"] for id in (0, 1, 10)]):
    for command in [
        "search oil",
        "lookup 1",
        "total 1:1:g for fat:g per 1:g of 1:g",
        "formula 1:1:g yields 1:g then P0:1:g for fat:g",
    ]:
        for slip in near(command.split()):
            arguments = [SERVER, *slip]
            (expect_sent if USAGE.fullmatch(" ".join(arguments)) else expect_refused)(arguments)

    for count, expect in (255, expect_sent), (256, expect_refused):
        expect([SERVER, "total", *["1:1:g"] * count, "for", "fat:g"])
        expect([SERVER, "total", "1:1:g", "for", *["fat:g"] * count])
        expect([SERVER, "formula", *["1:1:g"] * count, "for", "fat:g"])
        expect([SERVER, "formula", "1:1:g", "yields", *["1:g"] * count, "then", "P0:1:g", "for", "fat:g"])
        expect([SERVER, "formula", *["1:1:g", "yields", "1:g", "then"] * count, "P0:1:g", "for", "fat:g"])
    expect_refused([SERVER, "total", "1:1:g", "for", *["x" * 255 + ":g"] * 255])

    host, port = ADDRESS
    for address in host, f"{host}:", f"{host}:x", f"{host}:{port + 65536}", f"{host}:0", f"127..1:{port}":
        expect_refused([address, "lookup", "1"])
