"""The file and the requests that are the most work for the server."""
import collections

from support.server import client, decimal, serving

# The whole frames of a request and of its one right reply.
Exchange = collections.namedtuple("Exchange", "request reply")

MOST = 10**15
NUTRIENTS = [f"{n:0>200}" for n in range(1000)]
WANTED = [(nutrient, "g") for nutrient in NUTRIENTS[-255:]]

# A serving weighs as much as a milliliter here, so each line adds a thousandth of a gram.
LINES = [(id, (MOST - id, "serving")) for id in range(255)]


def name(id):
    return f"{id:x>255}"


def row(id):
    # Every line has a different and very long denominator, which is the most work for an exact sum.
    large = decimal(MOST - id)
    return [id, name(id), f"{large} l", large, large, *["1"] * len(NUTRIENTS)]


def ingredient_count(uses):
    """How many of a formula's 255 lines are left, once `uses` of them use each of its 32 preparations."""
    return 255 - 32 * uses


def chain(uses):
    """Returns 32 preparations and a product. In each stage, `uses` lines share one batch of the one before."""
    ingredients = LINES[:ingredient_count(uses)]
    stages = [ingredients[stage::33] for stage in range(33)]
    yields = [(MOST - number, "kg") for number in range(32)]
    for number, (made, unit) in enumerate(yields):
        amounts = [made // uses - at for at in range(1, uses)]
        stages[number + 1] += [(client.Prepared(number), (amount, unit)) for amount in [*amounts, made - sum(amounts)]]
    return [(lines, [made, (MOST, "l"), (MOST, "serving")]) for lines, made in zip(stages, yields)], stages[32]


def serving_heaviest():
    return serving([f"{nutrient} (g)" for nutrient in NUTRIENTS], map(row, range(255)))


def totals_reply(kind, ingredients):
    """The reply that gives a measured total of each nutrient, for the whole of that many of LINES."""
    def result(nutrient, unit):
        return client.pack_text(nutrient) + b"\2" + client.pack_quantity(ingredients * 1000, unit) + b"\0"

    return client.frame(kind, client.pack_many(result, WANTED) + b"\0")


def chained_formula(uses):
    return Exchange(client.formula_request(*chain(uses), WANTED), totals_reply(0x84, ingredient_count(uses)))


HEAVIEST_TOTAL = Exchange(client.total_request(LINES, WANTED), totals_reply(0x82, len(LINES)))

# Each use lengthens the counts of batches, and each ingredient the sum, so a mix is the most work. Of the mixes that
# test/limits.py times, this one takes longest.
HEAVIEST_FORMULA = chained_formula(uses=2)
