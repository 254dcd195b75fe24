"""The file and the requests that are the most work for the server."""
from support.server import client, decimal, serving

MOST = 10**15
NUTRIENTS = [f"{n:0>200}" for n in range(1000)]
WANTED = [(nutrient, "g") for nutrient in NUTRIENTS[-255:]]

# A serving weighs as much as a milliliter here, so each line adds a thousandth of a gram.
LINES = [(id, (MOST - id, "serving")) for id in range(255)]


def name(id):
    return f"{id:x>255}"


def row(id):
    # Every line has a different and very long denominator, which is the most work for an exact sum.
    large = decimal(MOST - id)
    return [id, name(id), f"{large} l", large, large, *["1"] * len(NUTRIENTS)]


def chain(ingredients, uses):
    """Returns 32 preparations and a product. In each stage, `uses` lines share one batch of the one before."""
    stages = [ingredients[stage::33] for stage in range(33)]
    yields = [(MOST - number, "kg") for number in range(32)]
    for number, (made, unit) in enumerate(yields):
        amounts = [made // uses - at for at in range(1, uses)]
        stages[number + 1] += [(client.Prepared(number), (amount, unit)) for amount in [*amounts, made - sum(amounts)]]
    return [(lines, [made, (MOST, "l"), (MOST, "serving")]) for lines, made in zip(stages, yields)], stages[32]


def serving_heaviest():
    return serving([f"{nutrient} (g)" for nutrient in NUTRIENTS], map(row, range(255)))


def heaviest_formula():
    """Returns the whole frame, for a client that sends it and doesn't wait. Each total is 0.191 g."""
    return client.formula_request(*chain(LINES[:191], 2), WANTED)
