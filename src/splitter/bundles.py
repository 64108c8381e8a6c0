"""Divides a job into bundles, which affect each other only through delivery charges.

A bundle is one material or one match group. Its `buy` gives its cheapest purchase that avoids some
banned quotes. In a search with terms, the purchase's cost and floor are less any rebates.
"""
from collections import defaultdict, deque
from dataclasses import replace
from math import inf
from operator import attrgetter

from .cover import Purchase, cheapest_packs
from .money import ZERO
from .normalize import Demand, Ladder, tier_for
from .work import Work


class Material:
    def __init__(self, demand: Demand, work: Work):
        self.demand = demand
        self.work = work
        self.targets = demand.targets()
        self.quotes = frozenset(ladder[0].quote for ladder in demand.ladders)
        self.searched = deque(maxlen=32)  # Only the latest, since each new search reads them all.
        self.answers = {}

    def buy(self, banned, rebates=None) -> Purchase:
        self.work.spend(1)
        key = allowed = self.quotes - banned
        if rebates is not None:
            rebates = {quote: rebate for quote, rebate in rebates.items() if quote in allowed}
            key = allowed, frozenset(rebates.items())
        if key not in self.answers:
            self.answers[key] = self._search(allowed, rebates)
        return self.answers[key]

    def forget_unsettled(self):
        self.answers = {key: each for key, each in self.answers.items() if each.is_settled()}
        settled = [each for each in self.searched if each[-1].is_settled()]
        self.searched = deque(settled, self.searched.maxlen)

    def _search(self, allowed, rebates) -> Purchase:
        self.work.spend((len(self.searched) + len(self.demand.ladders)) // 8)

        # Banning a quote that the best purchase doesn't use changes nothing. Nor does lowering its
        # rebate.
        for wider, earlier, purchase in self.searched:
            if purchase.quotes <= allowed <= wider and (
                rebates == earlier
                or all(rebate <= earlier.get(quote, ZERO) for quote, rebate in rebates.items())
                and all(rebates.get(quote) == earlier.get(quote) for quote in purchase.quotes)
            ):
                return purchase
        ladders = self.demand.only_from(allowed).ladders
        if rebates is not None:
            ladders = _unbeaten([rebated(ladder, rebates) for ladder in ladders], self.work)
        purchase = cheapest_packs(ladders, self.targets, self.work)
        self.searched.appendleft((allowed, rebates, purchase))
        return purchase


def rebated(ladder: Ladder, rebates) -> Ladder:
    rebate = rebates.get(ladder[0].quote)
    if not rebate:
        return ladder
    return [replace(tier, rate=tier.rate * (1 - rebate), rebate=rebate) for tier in ladder]


def _unbeaten(ladders: list[Ladder], work: Work) -> list[Ladder]:
    """Leaves out an offer if the same packs can be had as soon, without limit, for no more.

    A supplier's deliveries often repeat one price list, and every mix of them would be tried.
    """
    kept, unlimited = [], defaultdict(list)
    for ladder in sorted(ladders, key=lambda each: (each[0].rate, each[0].stage)):
        rivals = unlimited[ladder[0].size]
        work.spend(2 + len(rivals))
        if not any(_beats(rival, ladder) for rival in rivals):
            kept.append(ladder)
            if ladder[0].stock == inf:
                rivals.append(ladder)
    return kept


def _beats(rival: Ladder, ladder: Ladder) -> bool:
    # A line is rounded up before its rebate, so price and rebate each have to be as good.
    return (
        rival[0].stage <= ladder[0].stage
        and rival[0].rebate >= ladder[0].rebate
        and all(tier_for(rival, tier.least).pack_price <= tier.pack_price for tier in ladder)
    )


class MatchGroup:
    def __init__(self, offered: list[list[Demand]], work: Work):
        # Only the suppliers that leave the least short compete on price.
        shortfalls = [sum(demand.shortfall() for demand in each) for each in offered]
        least = min(shortfalls)
        self.candidates = [
            [Material(demand, work) for demand in each]
            for each, shortfall in zip(offered, shortfalls)
            if shortfall == least
        ]
        self.quotes = frozenset().union(*(each.quotes for some in self.candidates for each in some))

    def buy(self, banned, rebates=None) -> Purchase:
        purchases = [
            combine([material.buy(banned, rebates) for material in materials])
            for materials in self.candidates
        ]

        # A supplier whose search was cut short may yet be cheaper than the best so far.
        floor = min(each.floor for each in purchases)
        return replace(min(purchases, key=attrgetter("cost")), floor=floor)

    def forget_unsettled(self):
        for materials in self.candidates:
            for material in materials:
                material.forget_unsettled()


def make_bundles(demands: list[Demand], suppliers, work: Work) -> list[Material | MatchGroup]:
    """`suppliers` has a set of quotes for each supplier."""
    groups = defaultdict(list)
    for demand in demands:
        groups[demand.match_group].append(demand)
    bundles = [Material(demand, work) for demand in groups.pop(None, []) if demand.ladders]
    for group in groups.values():
        if offered := _whole_sets(group, suppliers):
            bundles.append(MatchGroup(offered, work))
    return bundles


def _whole_sets(group: list[Demand], suppliers) -> list[list[Demand]]:
    """The group as each supplier offers it, for those who have some of every material in time."""
    offered = [[demand.only_from(quotes) for demand in group] for quotes in suppliers]
    return [each for each in offered if all(demand.ladders for demand in each)]


def combine(purchases: list[Purchase]) -> Purchase:
    return Purchase(
        cost=sum((each.cost for each in purchases), ZERO),
        floor=sum((each.floor for each in purchases), ZERO),
        packs={place: count for each in purchases for place, count in each.packs.items()},
        quotes=frozenset().union(*(each.quotes for each in purchases)),
    )
