"""Divides a job into bundles, which affect each other only through delivery charges.

A bundle is one material or one match group. Its `buy` gives its cheapest purchase that avoids some
banned quotes.
"""
from collections import defaultdict, deque
from dataclasses import replace
from operator import attrgetter

from .cover import Purchase, cheapest_packs
from .money import ZERO
from .normalize import Demand
from .work import Work


class Material:
    def __init__(self, demand: Demand, work: Work):
        self.demand = demand
        self.work = work
        self.targets = demand.targets()
        self.quotes = frozenset(ladder[0].quote for ladder in demand.ladders)
        self.searched = deque(maxlen=32)  # Only the latest, since each new search reads them all.
        self.answers = {}

    def buy(self, banned) -> Purchase:
        self.work.spend(1)
        allowed = self.quotes - banned
        if allowed not in self.answers:
            self.answers[allowed] = self._search(allowed)
        return self.answers[allowed]

    def forget_unsettled(self):
        self.answers = {key: each for key, each in self.answers.items() if each.is_settled()}
        settled = [(key, each) for key, each in self.searched if each.is_settled()]
        self.searched = deque(settled, self.searched.maxlen)

    def _search(self, allowed) -> Purchase:
        self.work.spend((len(self.searched) + len(self.demand.ladders)) // 8)

        # Banning a quote that the best purchase doesn't use changes nothing.
        for wider, purchase in self.searched:
            if purchase.quotes <= allowed <= wider:
                return purchase
        purchase = cheapest_packs(self.demand.only_from(allowed).ladders, self.targets, self.work)
        self.searched.appendleft((allowed, purchase))
        return purchase


class MatchGroup:
    def __init__(self, offered: list[list[Demand]], work: Work):
        # Only the suppliers that leave the least short compete on price.
        shortfalls = [sum(demand.shortfall() for demand in each) for each in offered]
        least = min(shortfalls)
        self.candidates = [
            [Material(demand, work) for demand in each]
            for each, shortfall in zip(offered, shortfalls)
            if shortfall == least
        ]

    def buy(self, banned) -> Purchase:
        purchases = [
            combine([material.buy(banned) for material in materials])
            for materials in self.candidates
        ]

        # A supplier whose search was cut short may yet be cheaper than the best so far.
        floor = min(each.floor for each in purchases)
        return replace(min(purchases, key=attrgetter("cost")), floor=floor)

    def forget_unsettled(self):
        for materials in self.candidates:
            for material in materials:
                material.forget_unsettled()


def make_bundles(demands: list[Demand], suppliers, work: Work) -> list[Material | MatchGroup]:
    """`suppliers` has a set of quotes for each supplier."""
    groups = defaultdict(list)
    for demand in demands:
        groups[demand.match_group].append(demand)
    bundles = [Material(demand, work) for demand in groups.pop(None, []) if demand.ladders]
    for group in groups.values():
        if offered := _whole_sets(group, suppliers):
            bundles.append(MatchGroup(offered, work))
    return bundles


def _whole_sets(group: list[Demand], suppliers) -> list[list[Demand]]:
    """The group as each supplier offers it, for those who have some of every material in time."""
    offered = [[demand.only_from(quotes) for demand in group] for quotes in suppliers]
    return [each for each in offered if all(demand.ladders for demand in each)]


def combine(purchases: list[Purchase]) -> Purchase:
    return Purchase(
        cost=sum((each.cost for each in purchases), ZERO),
        floor=sum((each.floor for each in purchases), ZERO),
        packs={place: count for each in purchases for place, count in each.packs.items()},
        quotes=frozenset().union(*(each.quotes for each in purchases)),
    )
