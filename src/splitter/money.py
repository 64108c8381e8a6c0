"""Prices candidate orders with decimal."""
from decimal import ROUND_CEILING, ROUND_FLOOR, Context, Decimal
from fractions import Fraction
from math import inf

ZERO = Decimal(0)
CENT = Decimal("0.01")
IMPOSSIBLE = Decimal("Infinity")
REBATE_STEP = Decimal("0.000001")  # Every rebate is a multiple of this. See rebates.py.

# The whole search runs in this context. It has digits enough to tell apart any two prices that a
# job can hold, and it rounds down, so that a lower bound is never overstated.
CONTEXT = Context(prec=100, rounding=ROUND_FLOOR)


def to_decimal(exact: Fraction) -> Decimal:
    return Decimal(exact.numerator) / exact.denominator


def round_up(cost: Decimal, grain: Decimal = CENT) -> Decimal:
    return cost.quantize(grain, ROUND_CEILING)


def line_cost(pack_price: Fraction, packs: int) -> Decimal:
    return round_up(Decimal(pack_price.numerator * packs) / pack_price.denominator)


def packs_to_reach(pack_price: Fraction, goods: Decimal) -> int | float:
    """The fewest packs whose line costs at least this much, or inf if they're free."""
    if goods <= 0:
        return 0
    if not pack_price:
        return inf
    return (int(goods / CENT) - 1) * pack_price.denominator // (100 * pack_price.numerator) + 1
