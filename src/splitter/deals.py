"""Finds the cheapest order where some quotes have delivery discounts or minimums."""
from dataclasses import replace
from operator import attrgetter

from .cover import NO_PURCHASE, Purchase
from .split import cheapest_split
from .terms import Prices
from .trim import trimmed
from .work import Work


def cheapest_deals(bundles, prices: Prices, work: Work, to_beat=NO_PURCHASE) -> Purchase:
    """Returns a purchase of all the bundles, whose cost and floor allow for the terms."""
    # No order costs less than it would with every discount and no minimum.
    lowest = [terms.deals[-1].charge for terms in prices.terms]
    hopeful = cheapest_split(bundles, lowest, work, to_beat)
    packs = trimmed(hopeful.packs, prices)
    priced = replace(hopeful, cost=prices.total(packs), packs=packs)
    return replace(min(to_beat, priced, key=attrgetter("cost")), floor=hopeful.floor)
