"""What a quote charges on top of an order's goods."""
from bisect import bisect_right
from collections import defaultdict
from dataclasses import dataclass
from decimal import Decimal
from math import inf
from operator import attrgetter

from .money import IMPOSSIBLE, ZERO, line_cost
from .normalize import Demand, Ladder, tier_for


@dataclass(frozen=True)
class Deal:
    """A delivery charge, and the goods that earn it."""

    at_least: Decimal
    charge: Decimal
    goal: Decimal  # This is `at_least`, or the quote's minimum if that's more.


class Terms:
    def __init__(self, quote):
        self.is_flat = not quote.delivery_discounts and not quote.minimum_order
        self.minimum = quote.minimum_order

        # Each is cheaper than the one before.
        self.deals = [Deal(ZERO, quote.delivery_charge, self.minimum)]
        for each in sorted(quote.delivery_discounts, key=lambda each: (each.at_least, each.charge)):
            if each.charge < self.deals[-1].charge:
                goal = max(each.at_least, self.minimum)
                self.deals.append(Deal(each.at_least, each.charge, goal))

    def earned(self, goods: Decimal) -> Deal:
        return self.deals[bisect_right(self.deals, goods, key=attrgetter("at_least")) - 1]

    def total(self, goods: Decimal) -> Decimal:
        return max(goods, self.minimum) + self.earned(goods).charge


class Prices:
    """Prices any choice of packs, as the suppliers will."""

    def __init__(self, demands: list[Demand], terms: list[Terms]):
        self.demands = demands
        self.terms = terms
        self.ladders = {ladder[0].place: ladder for each in demands for ladder in each.ladders}

    def goods(self, packs) -> dict[int, Decimal]:
        """What the packs come to, for each quote that they use."""
        goods = defaultdict(Decimal)
        for place, count in packs.items():
            goods[place[0]] += ladder_cost(self.ladders[place], count)
        return dict(goods)

    def total(self, packs) -> Decimal:
        return sum((self.terms[at].total(goods) for at, goods in self.goods(packs).items()), ZERO)


def ladder_cost(ladder: Ladder, packs: int) -> Decimal:
    return line_cost(tier_for(ladder, packs).pack_price, packs)


def most_goods(ladder: Ladder) -> Decimal:
    """The most that a line could cost, which is IMPOSSIBLE if there's no limit."""
    priced = [tier for tier in ladder if tier.pack_price]
    if any(tier.most == inf for tier in priced):
        return IMPOSSIBLE
    return max((line_cost(tier.pack_price, tier.most) for tier in priced), default=ZERO)
