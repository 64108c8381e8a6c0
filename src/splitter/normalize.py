"""Restates every offer for a material in one unit, exactly, with fractions."""
from bisect import bisect_left
from collections import defaultdict
from dataclasses import dataclass, replace
from decimal import Decimal
from fractions import Fraction
from math import ceil, inf, lcm

from .money import ZERO, to_decimal

INCH = Fraction("0.0254")
FOOT = 12 * INCH
YARD = 3 * FOOT
POUND = Fraction("0.45359237")
MILLI = Fraction(1, 1000)

# In meters, square meters, cubic meters or kilograms.
UNITS = {
    "each": 1,
    "mm": MILLI, "cm": 10 * MILLI, "m": 1, "inch": INCH, "ft": FOOT, "yd": YARD,
    "m2": 1, "ft2": FOOT**2, "yd2": YARD**2,
    "ml": MILLI**2, "l": MILLI, "us_gal": 231 * INCH**3, "m3": 1, "ft3": FOOT**3, "yd3": YARD**3,
    "g": MILLI, "kg": 1, "tonne": 1000, "lb": POUND, "us_ton": 2000 * POUND,
}


@dataclass(frozen=True, slots=True, eq=False)
class Tier:
    """A range of pack counts over which an offer has one price."""

    place: tuple[int, int]  # The quote's position in the job, and the offer's in the quote.
    size: int
    stage: int  # The position of the first deadline that it meets.
    stock: int | float  # This and `most` are inf if there's no limit.
    least: int
    most: int | float
    pack_price: Fraction
    rate: Decimal  # The price of one unit, less any rebate.
    rebate: Decimal = ZERO  # The share of a line's cost that the search leaves out.

    @property
    def quote(self) -> int:
        return self.place[0]


# An offer's tiers, from no packs upward. Each is cheaper than the one before.
Ladder = list[Tier]


def tier_for(ladder: Ladder, packs: int) -> Tier:
    return next(tier for tier in ladder if packs <= tier.most)


@dataclass(frozen=True)
class Demand:
    """A material, in a unit small enough that its needs and pack sizes are all whole numbers."""

    needs: list[int]  # For each deadline in order, with waste.
    ladders: list[Ladder]  # The offers that have stock and meet some deadline.
    match_group: str | None

    def targets(self) -> tuple[int, ...]:
        """The total to have by each deadline, leaving out whatever can't arrive in time."""
        targets, total = [], 0
        for stage, need in enumerate(self.needs):
            supply = sum(tier.size * tier.stock for tier, *_ in self.ladders if tier.stage <= stage)
            total = min(total + need, supply)
            targets.append(total)
        return tuple(targets)

    def shortfall(self) -> Fraction:
        """The share of the material that can't arrive in time."""
        return 1 - Fraction(self.targets()[-1], sum(self.needs))

    def only_from(self, quotes) -> "Demand":
        return replace(self, ladders=[each for each in self.ladders if each[0].quote in quotes])


def quotes_by_supplier(job) -> dict[str, set[int]]:
    suppliers = defaultdict(set)
    for at, quote in enumerate(job.quotes):
        suppliers[quote.supplier].add(at)
    return suppliers


def demands(job) -> list[Demand]:
    offers = defaultdict(list)
    for quote_at, quote in enumerate(job.quotes):
        for offer_at, offer in enumerate(quote.offers):
            offers[offer.material].append(((quote_at, offer_at), quote.delivery_date, offer))
    return [_demand(each, offers[each.name]) for each in job.materials if each.needs]


def _demand(material, offers) -> Demand:
    allowance = 1 + Fraction(material.waste_percent) / 100
    due = defaultdict(Fraction)
    for need in material.needs:
        due[need.deadline] += Fraction(need.quantity) * UNITS[material.unit] * allowance
    deadlines = sorted(due)

    amounts = [*due.values(), *(_pack_size(offer) for _, _, offer in offers)]
    scale = lcm(*(amount.denominator for amount in amounts))
    ladders = [
        _ladder(offer, place, int(_pack_size(offer) * scale), bisect_left(deadlines, arrival))
        for place, arrival, offer in offers
        if arrival <= deadlines[-1] and offer.stock_packs != 0
    ]
    return Demand([int(due[date] * scale) for date in deadlines], ladders, material.match_group)


def _pack_size(offer) -> Fraction:
    return Fraction(offer.size) * UNITS[offer.unit]


def _ladder(offer, place, size, stage) -> Ladder:
    stock = inf if offer.stock_packs is None else offer.stock_packs
    share = Fraction(1) if offer.per is None else _pack_size(offer) / UNITS[offer.per]
    discounts = [(ceil(Fraction(each.at_least) / share), each.price) for each in offer.discounts]
    starts, prices = [0], [offer.price]
    for start, price in sorted(discounts):
        if start <= stock and price < prices[-1]:
            starts.append(start)
            prices.append(price)

    ends = [start - 1 for start in starts[1:]] + [stock]
    pack_prices = [Fraction(price) * share for price in prices]
    return [
        Tier(place, size, stage, stock, least, most, price, to_decimal(price / size))
        for least, most, price in zip(starts, ends, pack_prices)
    ]
