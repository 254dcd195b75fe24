#!/usr/bin/env python3
"""A small client, written from PROTOCOL.md.

    client.py HOST:PORT search TEXT
    client.py HOST:PORT lookup ID
    client.py HOST:PORT total ID:AMOUNT:UNIT... for NUTRIENT:UNIT... [per AMOUNT:UNIT of AMOUNT:UNIT]
    client.py HOST:PORT formula [LINE... yields AMOUNT:UNIT... then]... LINE... for NUTRIENT:UNIT... [per ...]

A formula lists its preparations and then the product. A LINE is ID:AMOUNT:UNIT, or has P0, P1 and
so on in place of an id, to use an earlier preparation.

In the code, a number is in millionths, and a quantity is a pair of a number and a unit.
"""
import collections
import contextlib
import decimal
import io
import socket
import sys

UNITS = [None, "mcg", "mg", "g", "kg", "oz", "lb", "ml", "l", "serving", "kcal", "kJ", "IU"]
GAPS = {1: "no value", 2: "no serving weight", 4: "no density", 8: "its unit doesn't convert"}

# In a formula's line, this takes the place of an id.
Prepared = collections.namedtuple("Prepared", "number")


class Rejected(Exception):
    """Its arguments are the error's code and ids."""


class Unsendable(Exception):
    """Its argument tells the user why nothing was sent: a bad command or address, or too much for one request."""


# Building a request

def pack_text(text):
    try:
        encoded = text.encode()
    except UnicodeError:
        raise Unsendable(f"{text!r} isn't UTF-8")
    if len(encoded) > 255:
        raise Unsendable(f"{text!r} has more than 255 bytes")
    return bytes([len(encoded)]) + encoded


def pack_quantity(number, unit):
    return number.to_bytes(8, "big") + bytes([UNITS.index(unit)])


def pack_many(pack_one, entries):
    if len(entries) > 255:
        raise Unsendable("a request can't list more than 255 of anything")
    return bytes([len(entries)]) + b"".join(pack_one(*entry) for entry in entries)


def pack_line(id, used):
    return id.to_bytes(4, "big") + pack_quantity(*used)


def pack_formula_line(source, used):
    if isinstance(source, Prepared):
        return bytes([1, source.number]) + pack_quantity(*used)
    return b"\0" + pack_line(source, used)


def pack_preparation(lines, yields):
    return pack_many(pack_formula_line, lines) + pack_many(pack_quantity, yields)


def pack_wanted(nutrient, unit):
    return pack_text(nutrient) + bytes([UNITS.index(unit)])


def pack_query(wanted, basis):
    packed_basis = b"\1" + pack_quantity(*basis[0]) + pack_quantity(*basis[1]) if basis else b"\0"
    return pack_many(pack_wanted, wanted) + packed_basis


def frame(kind, body):
    if len(body) > 65_536:
        raise Unsendable("the request has more than 65,536 bytes")
    return bytes([0xF1, kind]) + len(body).to_bytes(4, "big") + body


def lookup_request(id):
    return frame(1, id.to_bytes(4, "big"))


def total_request(lines, wanted, basis=None):
    return frame(2, pack_many(pack_line, lines) + pack_query(wanted, basis))


def search_request(text, skip=0):
    return frame(3, skip.to_bytes(4, "big") + pack_text(text))


def formula_request(preparations, product, wanted, basis=None):
    """A preparation is a pair of its lines and its yields."""
    food = pack_many(pack_preparation, preparations) + pack_many(pack_formula_line, product)
    return frame(4, food + pack_query(wanted, basis))


# Sending it, and reading the reply

class Record(io.BytesIO):
    def field(self, size):
        field = self.read(size)
        if len(field) < size:
            raise EOFError("the reply was cut short")
        return field

    def int(self, size):
        return int.from_bytes(self.field(size), "big")

    def many(self, read_one, count_size=1):
        return [read_one() for _ in range(self.int(count_size))]

    def name(self):
        return self.field(self.int(1)).decode()

    def named_id(self):
        return self.int(4), self.name()

    def quantity(self):
        return self.int(8), UNITS[self.int(1)]

    def basis(self):
        return (self.quantity(), self.quantity()) if self.int(1) else None

    def value(self, read_basis):
        status = ["unknown", "zero", "measured", "refused", "too large"][self.int(1)]
        if status == "refused":
            return status, self.many(lambda: (self.int(1), self.int(4), self.int(1)))
        return (status, self.quantity(), read_basis()) if status in ("zero", "measured") else (status,)

    def fact(self):
        return self.value(self.quantity)

    def totals(self):
        """Returns each nutrient's result, and the names of the ingredients that are blamed."""
        results = self.many(lambda: (self.name(), self.value(self.basis)))
        return results, dict(self.many(self.named_id))


class Client:
    def __init__(self, host, port):
        self.socket = socket.create_connection((host, port), timeout=60)
        self.socket.setsockopt(socket.IPPROTO_TCP, socket.TCP_NODELAY, 1)
        self.input = self.socket.makefile("rb")

    def send(self, request):
        self.socket.sendall(request)

    def call(self, request):
        self.send(request)
        header = Record(self.input.read(6))
        _marker, reply_kind, size = header.int(1), header.int(1), header.int(4)
        reply = Record(self.input.read(size))
        if reply_kind == 0xFF:
            raise Rejected(reply.int(1), reply.many(lambda: reply.int(4)))
        return reply

    def search(self, text, skip=0):
        reply = self.call(search_request(text, skip))
        return reply.int(4), reply.many(reply.named_id)

    def lookup(self, id):
        """Returns the name, the serving weight, the density, and each nutrient's fact."""
        reply = self.call(lookup_request(id))
        _, name = reply.named_id()
        return name, reply.fact(), reply.fact(), reply.many(lambda: (reply.name(), reply.fact()), 2)

    def total(self, lines, wanted, basis=None):
        return self.call(total_request(lines, wanted, basis)).totals()

    def formula(self, preparations, product, wanted, basis=None):
        return self.call(formula_request(preparations, product, wanted, basis)).totals()


# Parsing a command

def parse_whole(text, what, most):
    if not (text.isdecimal() and decimal.Decimal(text) <= most):  # `int` raises an error for a very long text.
        raise Unsendable(f"{text!r} isn't {what}, which is a whole number from 0 to {most}")
    return int(decimal.Decimal(text))


def parse_id(text):
    return parse_whole(text, "an id", 2**32 - 1)


def parse_source(text):
    return Prepared(parse_whole(text[1:], "a preparation's number", 255)) if text.startswith("P") else parse_id(text)


def parse_amount(text):
    exact = decimal.Context(traps=[decimal.Inexact, decimal.InvalidOperation])
    with contextlib.suppress(decimal.DecimalException):
        millionths = exact.create_decimal(text).scaleb(6, exact)
        if 0 <= millionths < 2**64:
            return int(exact.to_integral_exact(millionths))
    raise Unsendable(f"{text!r} isn't an amount, which is from 0.000001 to 1000000000, with at most six decimal places")


def parse_unit(text):
    if text not in UNITS:
        raise Unsendable(f"{text!r} isn't a unit. The units are {', '.join(UNITS[1:])}")
    return text


def split_last(word, form):
    if ":" not in word:
        raise Unsendable(f"{word!r} isn't {form}")
    return word.rsplit(":", 1)


def parse_quantity(word):
    amount, unit = split_last(word, "AMOUNT:UNIT")
    return parse_amount(amount), parse_unit(unit)


def parse_wanted(word):
    nutrient, unit = split_last(word, "NUTRIENT:UNIT")
    return nutrient, parse_unit(unit)


def parse_line(word, parse_first=parse_id):
    if word.count(":") != 2:
        raise Unsendable(f"{word!r} isn't ID:AMOUNT:UNIT")
    first, used = word.split(":", 1)
    return parse_first(first), parse_quantity(used)


def parse_formula_line(word):
    return parse_line(word, parse_source)


def parse_some(parse_one, words):
    if not words:
        raise Unsendable(__doc__)
    return [*map(parse_one, words)]


def cut(words, keyword):
    if keyword not in words:
        raise Unsendable(__doc__)
    at = words.index(keyword)
    return words[:at], words[at + 1:]


def parse_query(words):
    """Returns the words for the food, which come first, and then the nutrients and the basis."""
    basis = None
    if words[-4:-3] == ["per"] and words[-2] == "of":
        words, basis = words[:-4], (parse_quantity(words[-3]), parse_quantity(words[-1]))
    # A nutrient such as 18:2:g looks like a line, so only its place says which it is.
    food, nutrients = cut(words, "for")
    return food, parse_some(parse_wanted, nutrients), basis


def parse_search(words):
    return [" ".join(words)]


def parse_lookup(words):
    if len(words) != 1:
        raise Unsendable(__doc__)
    return [parse_id(words[0])]


def parse_total(words):
    food, wanted, basis = parse_query(words)
    return parse_some(parse_line, food), wanted, basis


def parse_formula(words):
    food, wanted, basis = parse_query(words)
    preparations = []
    while "then" in food:
        preparation, food = cut(food, "then")
        lines, yields = cut(preparation, "yields")
        preparations.append((parse_some(parse_formula_line, lines), parse_some(parse_quantity, yields)))
    return preparations, parse_some(parse_formula_line, food), wanted, basis


# Printing an answer

def show_quantity(number, unit):
    return f"{decimal.Decimal(number).scaleb(-6).normalize():f} {unit}"


def show_value(value, measured_zero, basis_of=lambda basis: show_quantity(*basis)):
    if len(value) == 1:
        return value[0]
    status, (number, unit), basis = value
    note = " (verified zero)" if status == "zero" else f" ({measured_zero})" if number == 0 else ""
    return f"{show_quantity(number, unit)} per {basis_of(basis)}{note}"


def show_total(result):
    return show_value(result, "trace, or rounded to 0", lambda basis: show_quantity(*basis[0]) if basis else "recipe")


def print_matches(count, matches):
    print(*(f"{id} {name}" for id, name in matches), f"({len(matches)} of {count})", sep="\n")


def print_ingredient(name, serving, density, facts):
    print(name)
    for label, fact in [("serving weight", serving), ("density", density), *facts]:
        print(f"  {label}: {show_value(fact, 'trace')}")


def print_totals(results, names):
    for nutrient, result in results:
        if result[0] != "refused":
            print(f"{nutrient}:", show_total(result))
            continue
        print(f"{nutrient}: refused")
        for _line, id, gaps in result[1]:
            print(f"  {names[id]}:", ", ".join(text for bit, text in GAPS.items() if gaps & bit))


# Running a command

# Each has three steps, and what one returns are the arguments of the next.
COMMANDS = {
    "search": (parse_search, Client.search, print_matches),
    "lookup": (parse_lookup, Client.lookup, print_ingredient),
    "total": (parse_total, Client.total, print_totals),
    "formula": (parse_formula, Client.formula, print_totals),
}


def connect(address):
    host, port = split_last(address, "HOST:PORT")
    try:
        return Client(host, parse_whole(port, "a port", 65_535))
    except (OSError, UnicodeError) as error:
        raise Unsendable(f"can't connect to {address!r}: {error}")


def main(arguments):
    if len(arguments) < 3 or arguments[1] not in COMMANDS:
        raise Unsendable(__doc__)
    address, command, *words = arguments
    parse, ask, print_answer = COMMANDS[command]
    client = connect(address)
    print_answer(*ask(client, *parse(words)))


if __name__ == "__main__":
    try:
        main(sys.argv[1:])
    except Unsendable as error:
        sys.exit(str(error))
    except Rejected as error:
        sys.exit("rejected with code {}, ids {}".format(*error.args))
