#!/usr/bin/env python3
"""Compares the built server with a plain model, on a random file and recipes sent in random pieces.

The model has its own table of units, and works in Python's fractions.
"""
import collections
import math
import random
from fractions import Fraction

from support.server import ADDRESS, client, decimal, serving

POUND = Fraction("453.59237")
MASS = {"mcg": Fraction(1, 10**6), "mg": Fraction(1, 1000), "g": 1, "kg": 1000, "oz": POUND / 16, "lb": POUND}
VOLUME = {"ml": 1, "l": 1000}
SERVINGS = {"serving": 1}
ENERGY = {"kcal": Fraction("4.184"), "kJ": 1}
ACTIVITY = {"IU": 1}
FOODS = [MASS, VOLUME, SERVINGS]
NUTRIENTS = {"fat": MASS, "sodium": MASS, "energy": ENERGY, "vitamin d": ACTIVITY}

Ingredient = collections.namedtuple("Ingredient", "name serving density facts")
rng = random.Random(1)


def family(unit):
    return next(units for units in [*FOODS, ENERGY, ACTIVITY] if unit in units)


def size(quantity):
    number, unit = quantity
    return Fraction(number, 10**6) * family(unit)[unit]


def contribution(ingredient, used, nutrient, unit):
    """Returns the line's gaps, and its amount if it has none."""
    fact = ingredient.facts.get(nutrient, ("unknown",))
    if fact[0] == "unknown":
        return 1, None
    status, value, basis = fact
    gaps = 0 if unit in family(value[1]) else 8
    if status == "zero":
        return gaps, None if gaps else Fraction(0)

    def grams(food):
        nonlocal gaps
        if food[1] in MASS:
            return size(food)
        each, gap = (ingredient.density, 4) if food[1] in VOLUME else (ingredient.serving, 2)
        if each is None:
            gaps |= gap
            return None
        return size(food) * Fraction(each, 10**6)

    measure = size if used[1] in family(basis[1]) else grams
    eaten, described = measure(used), measure(basis)
    return gaps, None if gaps else size(value) * eaten / described


def expected_total(pantry, lines, nutrient, unit, basis):
    parts = [contribution(pantry[id], used, nutrient, unit) for id, used in lines]
    culprits = [(at, lines[at][0], gaps) for at, (gaps, _) in enumerate(parts) if gaps]
    if culprits:
        return "refused", culprits
    exact = sum(amount for _, amount in parts) / family(unit)[unit]
    if basis:
        exact *= size(basis[0]) / size(basis[1])
    number = math.floor(exact * 10**6 + Fraction(1, 2))
    if number > 10**15:
        return ("too large",)
    return "measured" if exact else "zero", (number, unit), basis


def any_quantity(units):
    number = rng.choice([1, 10**6, 10**8, 10**15] + [rng.randint(1, 10**9)] * 8)
    return number, rng.choice(list(units))


def any_fact(units):
    status = rng.choice(["unknown"] + ["zero"] * 3 + ["measured"] * 8)
    number, unit = any_quantity(units)
    value = (number if status == "measured" else 0, unit)
    return (status,) if status == "unknown" else (status, value, any_quantity(rng.choice(FOODS)))


def any_ingredient(id):
    serving, density = (any_quantity(MASS)[0] if rng.random() < 0.8 else None for _ in range(2))
    facts = {nutrient: any_fact(units) for nutrient, units in NUTRIENTS.items()}
    return Ingredient(f'Épice, "n° {id}"', serving, density, facts)


def row(id, ingredient):
    def cell(status, value=None, basis=None):
        if status == "unknown":
            return rng.choice(["", "unknown"])
        amount = "zero" if status == "zero" else decimal(value[0])
        return f"{amount} {value[1]} per {decimal(basis[0])} {basis[1]}"

    weights = [decimal(each) if each else "" for each in (ingredient.serving, ingredient.density)]
    return [id, ingredient.name, "100 g", *weights, *(cell(*fact) for fact in ingredient.facts.values())]


def weight_fact(grams, per):
    return ("measured", (grams, "g"), (10**6, per)) if grams else ("unknown",)


class SplittingClient(client.Client):
    def send(self, request):
        while request:
            at = rng.randint(1, len(request))
            super().send(request[:at])
            request = request[at:]


pantry = {id: any_ingredient(id) for id in [0, 2**32 - 1, *rng.sample(range(1, 2**32 - 1), 300)]}
headings = [f"{nutrient} ({next(iter(units))})" for nutrient, units in NUTRIENTS.items()]
with serving(headings, [row(*entry) for entry in pantry.items()]):
    server = SplittingClient(*ADDRESS)
    for id, (name, serving_weight, density, facts) in pantry.items():
        weights = weight_fact(serving_weight, "serving"), weight_fact(density, "ml")
        assert server.lookup(id) == (name, *weights, list(facts.items())), id

    seen = collections.Counter()
    for _ in range(5000):
        ids = rng.choices(list(pantry), k=rng.choice([1, 2, 3, 5, 12]))
        lines = [(id, any_quantity(rng.choice(FOODS))) for id in ids]
        wanted = [(nutrient, rng.choice(list(units))) for nutrient, units in NUTRIENTS.items()]
        wanted.append((rng.choice([*NUTRIENTS, "absent"]), rng.choice([*MASS, *ENERGY, *ACTIVITY])))
        units = rng.choice(FOODS)
        basis = rng.choice([None, (any_quantity(units), any_quantity(units))])

        results = [(name, expected_total(pantry, lines, name, unit, basis)) for name, unit in wanted]
        refusals = [result[1] for _, result in results if result[0] == "refused"]
        names = {id: pantry[id].name for culprits in refusals for _, id, _ in culprits}
        assert server.total(lines, wanted, basis) == (results, names), (lines, wanted, basis)
        seen.update(result[0] for _, result in results)

    print(seen)
    assert all(seen[status] > 100 for status in ["zero", "measured", "refused", "too large"])
