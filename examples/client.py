#!/usr/bin/env python3
"""A small client, written from PROTOCOL.md.

    client.py HOST:PORT search TEXT
    client.py HOST:PORT lookup ID
    client.py HOST:PORT total ID:AMOUNT:UNIT... for NUTRIENT:UNIT... [per AMOUNT:UNIT of AMOUNT:UNIT]
    client.py HOST:PORT formula [LINE... yields AMOUNT:UNIT... then]... LINE... for NUTRIENT:UNIT... [per ...]

A formula lists its preparations and then the product. A LINE is ID:AMOUNT:UNIT, or has P0, P1 and
so on in place of an id, to use an earlier preparation.

In the code, a number is in millionths, and a quantity is a pair of a number and a unit.
"""
import collections
import io
import socket
import sys
from decimal import Decimal

UNITS = [None, "mcg", "mg", "g", "kg", "oz", "lb", "ml", "l", "serving", "kcal", "kJ", "IU"]
GAPS = {1: "no value", 2: "no serving weight", 4: "no density", 8: "its unit doesn't convert"}

# In a formula's line, this takes the place of an id.
Prepared = collections.namedtuple("Prepared", "number")


class Rejected(Exception):
    """Its arguments are the error's code and ids."""


def pack_text(text):
    return bytes([len(text.encode())]) + text.encode()


def pack_quantity(number, unit):
    return number.to_bytes(8, "big") + bytes([UNITS.index(unit)])


def pack_many(pack_one, entries):
    return bytes([len(entries)]) + b"".join(pack_one(*entry) for entry in entries)


def pack_line(id, used):
    return id.to_bytes(4, "big") + pack_quantity(*used)


def pack_formula_line(source, used):
    if isinstance(source, Prepared):
        return bytes([1, source.number]) + pack_quantity(*used)
    return b"\0" + pack_line(source, used)


def pack_preparation(lines, yields):
    return pack_many(pack_formula_line, lines) + pack_many(pack_quantity, yields)


def frame(kind, body):
    return bytes([0xF1, kind]) + len(body).to_bytes(4, "big") + body


class Record(io.BytesIO):
    def field(self, size):
        field = self.read(size)
        if len(field) < size:
            raise EOFError("the reply was cut short")
        return field

    def int(self, size):
        return int.from_bytes(self.field(size), "big")

    def many(self, read_one, count_size=1):
        return [read_one() for _ in range(self.int(count_size))]

    def name(self):
        return self.field(self.int(1)).decode()

    def named_id(self):
        return self.int(4), self.name()

    def quantity(self):
        return self.int(8), UNITS[self.int(1)]

    def basis(self):
        return (self.quantity(), self.quantity()) if self.int(1) else None

    def value(self, read_basis):
        status = ["unknown", "zero", "measured", "refused", "too large"][self.int(1)]
        if status == "refused":
            return status, self.many(lambda: (self.int(1), self.int(4), self.int(1)))
        return (status, self.quantity(), read_basis()) if status in ("zero", "measured") else (status,)

    def fact(self):
        return self.value(self.quantity)


class Client:
    def __init__(self, host, port):
        self.socket = socket.create_connection((host, port), timeout=60)
        self.socket.setsockopt(socket.IPPROTO_TCP, socket.TCP_NODELAY, 1)
        self.input = self.socket.makefile("rb")

    def send(self, request):
        self.socket.sendall(request)

    def call(self, kind, body):
        self.send(frame(kind, body))
        header = Record(self.input.read(6))
        _marker, reply_kind, size = header.int(1), header.int(1), header.int(4)
        reply = Record(self.input.read(size))
        if reply_kind == 0xFF:
            raise Rejected(reply.int(1), reply.many(lambda: reply.int(4)))
        return reply

    def search(self, text, skip=0):
        reply = self.call(3, skip.to_bytes(4, "big") + pack_text(text))
        return reply.int(4), reply.many(reply.named_id)

    def lookup(self, id):
        """Returns the name, the serving weight, the density, and each nutrient's fact."""
        reply = self.call(1, id.to_bytes(4, "big"))
        _, name = reply.named_id()
        return name, reply.fact(), reply.fact(), reply.many(lambda: (reply.name(), reply.fact()), 2)

    def total(self, lines, wanted, basis=None):
        """Returns each nutrient's result, and the names of the ingredients that are blamed."""
        return self.ask_for_totals(2, pack_many(pack_line, lines), wanted, basis)

    def formula(self, preparations, product, wanted, basis=None):
        """Returns what `total` does. A preparation is a pair of its lines and its yields."""
        body = pack_many(pack_preparation, preparations) + pack_many(pack_formula_line, product)
        return self.ask_for_totals(4, body, wanted, basis)

    def ask_for_totals(self, kind, body, wanted, basis):
        body += pack_many(lambda name, unit: pack_text(name) + bytes([UNITS.index(unit)]), wanted)
        body += b"\1" + pack_quantity(*basis[0]) + pack_quantity(*basis[1]) if basis else b"\0"
        reply = self.call(kind, body)
        results = reply.many(lambda: (reply.name(), reply.value(reply.basis)))
        return results, dict(reply.many(reply.named_id))


def parse_quantity(text):
    amount, unit = text.split(":")
    millionths = Decimal(amount).scaleb(6)
    if millionths != int(millionths):
        sys.exit(f"{amount} has more than six decimal places")
    return int(millionths), unit


def parse_formula_line(word):
    source, used = word.split(":", 1)
    return Prepared(int(source[1:])) if source.startswith("P") else int(source), parse_quantity(used)


def parse_formula(words):
    preparations = []
    while "then" in words:
        end = words.index("then")
        if "yields" not in words[:end]:
            sys.exit(__doc__)
        at = words.index("yields")
        preparations.append(([*map(parse_formula_line, words[:at])], [*map(parse_quantity, words[at + 1:end])]))
        words = words[end + 1:]
    if "yields" in words:
        sys.exit(__doc__)
    return preparations, [*map(parse_formula_line, words)]


def show_quantity(number, unit):
    return f"{Decimal(number).scaleb(-6).normalize():f} {unit}"


def show_value(value, basis_of=lambda basis: show_quantity(*basis)):
    if len(value) == 1:
        return value[0]
    note = " (verified zero)" if value[0] == "zero" else ""
    return f"{show_quantity(*value[1])} per {basis_of(value[2])}{note}"


def print_totals(client, command, words):
    basis = None
    if words[-4:-3] == ["per"]:
        words, basis = words[:-4], (parse_quantity(words[-3]), parse_quantity(words[-1]))
    # A nutrient such as 18:2:g looks like a line, so only its place says which it is.
    if "for" not in words:
        sys.exit(__doc__)
    at = words.index("for")
    wanted = [word.rsplit(":", 1) for word in words[at + 1:]]
    if command == "formula":
        results, names = client.formula(*parse_formula(words[:at]), wanted, basis)
    else:
        lines = [(int(id), parse_quantity(used)) for id, used in (word.split(":", 1) for word in words[:at])]
        results, names = client.total(lines, wanted, basis)
    for nutrient, result in results:
        if result[0] != "refused":
            print(f"{nutrient}:", show_value(result, lambda b: show_quantity(*b[0]) if b else "recipe"))
            continue
        print(f"{nutrient}: refused")
        for _line, id, gaps in result[1]:
            print(f"  {names[id]}:", ", ".join(text for bit, text in GAPS.items() if gaps & bit))


def main(address, command, *words):
    host, port = address.rsplit(":", 1)
    client = Client(host, int(port))
    if command == "search":
        count, matches = client.search(" ".join(words))
        print(*(f"{id} {name}" for id, name in matches), f"({len(matches)} of {count})", sep="\n")
    elif command == "lookup":
        name, serving, density, facts = client.lookup(int(words[0]))
        print(name)
        for label, fact in [("serving weight", serving), ("density", density), *facts]:
            print(f"  {label}: {show_value(fact)}")
    else:
        print_totals(client, command, list(words))


if __name__ == "__main__":
    if len(sys.argv) < 4 or sys.argv[2] not in ("search", "lookup", "total", "formula"):
        sys.exit(__doc__)
    try:
        main(*sys.argv[1:])
    except Rejected as error:
        sys.exit("rejected with code {}, ids {}".format(*error.args))
