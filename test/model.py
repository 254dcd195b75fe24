#!/usr/bin/env python3
"""Compares the built server with a plain model, on a random file and recipes and formulas sent in random pieces.

The model has its own table of units, and works in Python's fractions.
"""
import collections
import itertools
import math
import random
from fractions import Fraction

from support.server import ADDRESS, client, decimal, serving

POUND = Fraction("453.59237")
MASS = {"mcg": Fraction(1, 10**6), "mg": Fraction(1, 1000), "g": 1, "kg": 1000, "oz": POUND / 16, "lb": POUND}
VOLUME = {"ml": 1, "l": 1000}
SERVINGS = {"serving": 1}
ENERGY = {"kcal": Fraction("4.184"), "kJ": 1}
ACTIVITY = {"IU": 1}
FOODS = [MASS, VOLUME, SERVINGS]
NUTRIENTS = {"fat": MASS, "sodium": MASS, "energy": ENERGY, "vitamin d": ACTIVITY}

Ingredient = collections.namedtuple("Ingredient", "name serving density facts")
rng = random.Random(1)


def family(unit):
    return next(units for units in [*FOODS, ENERGY, ACTIVITY] if unit in units)


def size(quantity):
    number, unit = quantity
    return Fraction(number, 10**6) * family(unit)[unit]


def contribution(ingredient, used, nutrient, unit):
    """Returns the line's gaps, and its amount if it has none."""
    fact = ingredient.facts.get(nutrient, ("unknown",))
    if fact[0] == "unknown":
        return 1, None
    status, value, basis = fact
    gaps = 0 if unit in family(value[1]) else 8
    if status in ("zero", "trace"):
        return gaps, None if gaps else Fraction(0)

    def grams(food):
        nonlocal gaps
        if food[1] in MASS:
            return size(food)
        each, gap = (ingredient.density, 4) if food[1] in VOLUME else (ingredient.serving, 2)
        if each is None:
            gaps |= gap
            return None
        return size(food) * Fraction(each, 10**6)

    measure = size if used[1] in family(basis[1]) else grams
    eaten, described = measure(used), measure(basis)
    return gaps, None if gaps else size(value) * eaten / described


def flatten(preparations, product):
    """Returns each ingredient's line by its number, scaled exactly, as a labeler would do it by hand.

    It goes forward and writes out each stage in full, where the server counts batches backward.
    """
    flat_stages, numbers = [], itertools.count()
    for lines in [lines for lines, _ in preparations] + [product]:
        flat = {}
        for (source, used), number in zip(lines, numbers):
            if not isinstance(source, client.Prepared):
                flat[number] = source, used
                continue
            [made] = [made for made in preparations[source.number][1] if used[1] in family(made[1])]
            for inner, (id, (amount, unit)) in flat_stages[source.number].items():
                so_far = flat[inner][1][0] if inner in flat else 0
                flat[inner] = id, (so_far + amount * size(used) / size(made), unit)
        flat_stages.append(flat)
    return dict(sorted(flat.items()))


def expected_total(pantry, lines, nutrient, unit, basis):
    parts = [contribution(pantry[id], used, nutrient, unit) for id, used in lines.values()]
    culprits = [(at, lines[at][0], gaps) for at, (gaps, _) in zip(lines, parts) if gaps]
    if culprits:
        return "refused", culprits
    exact = sum(amount for _, amount in parts) / family(unit)[unit]
    if basis:
        exact *= size(basis[0]) / size(basis[1])
    number = math.floor(exact * 10**6 + Fraction(1, 2))
    if number > 10**15:
        return ("too large",)
    has_trace = any(pantry[id].facts[nutrient][0] == "trace" for id, _ in lines.values())
    return "measured" if exact or has_trace else "zero", (number, unit), basis


def any_quantity(units):
    number = rng.choice([1, 10**6, 10**8, 10**15] + [rng.randint(1, 10**9)] * 8)
    return number, rng.choice(list(units))


def any_fact(units):
    status = rng.choice(["unknown"] + ["zero"] * 3 + ["trace"] * 2 + ["measured"] * 8)
    number, unit = any_quantity(units)
    value = (number if status == "measured" else 0, unit)
    return (status,) if status == "unknown" else (status, value, any_quantity(rng.choice(FOODS)))


def any_ingredient(id):
    serving, density = (any_quantity(MASS)[0] if rng.random() < 0.8 else None for _ in range(2))
    facts = {nutrient: any_fact(units) for nutrient, units in NUTRIENTS.items()}
    return Ingredient(f'Épice, "n° {id}"', serving, density, facts)


def any_lines(ids, counts):
    return [(id, any_quantity(rng.choice(FOODS))) for id in rng.choices(ids, k=rng.choice(counts))]


def any_formula(ids):
    count = rng.choice([0, 1, 1, 2, 2, 3, 5, 32])
    stages = [any_lines(ids, [0, 0, 1, 2]) for _ in range(count + 1)]
    yields = [[any_quantity(units) for units in rng.sample(FOODS, rng.randint(1, 3))] for _ in range(count)]
    for number in range(count):
        for _ in range(rng.randint(1, 4)):
            lines = rng.choice([stages[number + 1], rng.choice(stages[number + 1:])])
            used = any_quantity(family(rng.choice(yields[number])[1]))
            lines.insert(rng.randint(0, len(lines)), (client.Prepared(number), used))
    stages = [lines or any_lines(ids, [1]) for lines in stages]
    return list(zip(stages, yields)), stages[-1]


def row(id, ingredient):
    def cell(status, value=None, basis=None):
        if status == "unknown":
            return rng.choice(["", "unknown"])
        amount = rng.choice({"zero": ["zero"], "trace": ["trace", "Tr"], "measured": [decimal(value[0])]}[status])
        return f"{amount} {value[1]} per {decimal(basis[0])} {basis[1]}"

    weights = [decimal(each) if each else "" for each in (ingredient.serving, ingredient.density)]
    return [id, ingredient.name, "100 g", *weights, *(cell(*fact) for fact in ingredient.facts.values())]


def weight_fact(grams, per):
    return ("measured", (grams, "g"), (10**6, per)) if grams else ("unknown",)


def sent_fact(status, *rest):
    return "measured" if status == "trace" else status, *rest


class SplittingClient(client.Client):
    def send(self, request):
        while request:
            at = rng.randint(1, len(request))
            super().send(request[:at])
            request = request[at:]


pantry = {id: any_ingredient(id) for id in [0, 2**32 - 1, *rng.sample(range(1, 2**32 - 1), 300)]}
headings = [f"{nutrient} ({next(iter(units))})" for nutrient, units in NUTRIENTS.items()]
with serving(headings, [row(*entry) for entry in pantry.items()]):
    server = SplittingClient(*ADDRESS)
    for id, (name, serving_weight, density, facts) in pantry.items():
        weights = weight_fact(serving_weight, "serving"), weight_fact(density, "ml")
        sent = [(nutrient, sent_fact(*fact)) for nutrient, fact in facts.items()]
        assert server.lookup(id) == (name, *weights, sent), id

    seen = collections.Counter()
    for kind in ["recipe"] * 5000 + ["formula"] * 2000:
        if kind == "recipe":
            ask, food = server.total, [any_lines(list(pantry), [1, 2, 3, 5, 12])]
            lines = dict(enumerate(*food))
        else:
            # With few ingredients, even a long formula often has no gaps.
            ask, food = server.formula, any_formula(rng.sample(list(pantry), rng.randint(1, 4)))
            lines = flatten(*food)
        wanted = [(nutrient, rng.choice(list(units))) for nutrient, units in NUTRIENTS.items()]
        wanted.append((rng.choice([*NUTRIENTS, "absent"]), rng.choice([*MASS, *ENERGY, *ACTIVITY])))
        units = rng.choice(FOODS)
        basis = rng.choice([None, (any_quantity(units), any_quantity(units))])

        results = [(name, expected_total(pantry, lines, name, unit, basis)) for name, unit in wanted]
        refusals = [result[1] for _, result in results if result[0] == "refused"]
        names = {id: pantry[id].name for culprits in refusals for _, id, _ in culprits}
        assert ask(*food, wanted, basis) == (results, names), (food, wanted, basis)
        seen.update((kind, result[0]) for _, result in results)

    print(seen)
    statuses = ["zero", "measured", "refused", "too large"]
    assert all(seen[kind, status] > 100 for kind in ["recipe", "formula"] for status in statuses)
