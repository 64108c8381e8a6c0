"""Divides a job into bundles, which affect each other only through delivery charges.

A bundle is one material or one match group. Its `buy` gives its cheapest purchase that avoids some
banned quotes. In a search with terms, the purchase's cost and floor are less any rebates.
"""
from collections import defaultdict, deque
from dataclasses import replace
from operator import attrgetter

from .cover import NO_PURCHASE, Purchase, cheapest_packs
from .money import ZERO
from .normalize import Demand
from .steering import Steering
from .work import Work


class Material:
    def __init__(self, demand: Demand, work: Work):
        self.demand = demand
        self.work = work
        self.targets = demand.targets()
        self.quotes = frozenset(ladder[0].quote for ladder in demand.ladders)
        self.places = frozenset(ladder[0].place for ladder in demand.ladders)
        self.searched = deque(maxlen=32)  # Only the latest, since each new search reads them all.
        self.answers = {}

    def buy(self, banned, steering: Steering | None = None) -> Purchase:
        self.work.spend(1)
        key = allowed = self.quotes - banned
        if steering:
            self.work.spend(2 + (len(steering.rebates) + len(steering.limits)) // 8)
            steering = steering.only(allowed, self.places)
            key = allowed, steering
        if key not in self.answers:
            self.answers[key] = self._search(allowed, steering)
        return self.answers[key]

    def forget_unsettled(self):
        self.answers = {key: each for key, each in self.answers.items() if each.is_settled()}
        settled = [each for each in self.searched if each[-1].is_settled()]
        self.searched = deque(settled, self.searched.maxlen)

    def _search(self, allowed, steering) -> Purchase:
        self.work.spend((len(self.searched) + len(self.demand.ladders)) // 8)

        # Banning a quote that the best purchase doesn't use changes nothing.
        for wider, earlier, purchase in self.searched:
            if purchase.quotes <= allowed <= wider:
                if not steering:
                    return purchase
                self.work.spend(1 + len(earlier.limits) // 4)
                if steering.keeps(purchase, earlier):
                    return purchase
        ladders = self.demand.only_from(allowed).ladders
        if steering:
            ladders = steering.ladders(ladders, self.work)
        purchase = cheapest_packs(ladders, self.targets, self.work)
        self.searched.appendleft((allowed, steering, purchase))
        return purchase


class MatchGroup:
    def __init__(self, offered: list[list[Demand]], work: Work):
        # Only the suppliers that leave the least short compete on price.
        shortfalls = [sum(demand.shortfall() for demand in each) for each in offered]
        least = min(shortfalls)
        self.candidates = [
            [Material(demand, work) for demand in each]
            for each, shortfall in zip(offered, shortfalls)
            if shortfall == least
        ]
        self.places = frozenset().union(*(each.places for some in self.candidates for each in some))

    def buy(self, banned, steering: Steering | None = None) -> Purchase:
        candidates = self.candidates
        if steering:
            # A line that must have packs rules out the other suppliers.
            for place, (least, _) in steering.limits.items():
                if least and place in self.places:
                    candidates = [each for each in candidates if _has_line(each, place)]
        purchases = [
            combine([material.buy(banned, steering) for material in materials])
            for materials in candidates
        ] or [NO_PURCHASE]

        # A supplier whose search was cut short may yet be cheaper than the best so far.
        floor = min(each.floor for each in purchases)
        return replace(min(purchases, key=attrgetter("cost")), floor=floor)

    def forget_unsettled(self):
        for materials in self.candidates:
            for material in materials:
                material.forget_unsettled()


def _has_line(materials: list[Material], place) -> bool:
    return any(place in material.places for material in materials)


def make_bundles(demands: list[Demand], suppliers, work: Work) -> list[Material | MatchGroup]:
    """`suppliers` has a set of quotes for each supplier."""
    groups = defaultdict(list)
    for demand in demands:
        groups[demand.match_group].append(demand)
    bundles = [Material(demand, work) for demand in groups.pop(None, []) if demand.ladders]
    for group in groups.values():
        if offered := _whole_sets(group, suppliers):
            bundles.append(MatchGroup(offered, work))
    return bundles


def _whole_sets(group: list[Demand], suppliers) -> list[list[Demand]]:
    """The group as each supplier offers it, for those who have some of every material in time."""
    offered = [[demand.only_from(quotes) for demand in group] for quotes in suppliers]
    return [each for each in offered if all(demand.ladders for demand in each)]


def combine(purchases: list[Purchase]) -> Purchase:
    return Purchase(
        cost=sum((each.cost for each in purchases), ZERO),
        floor=sum((each.floor for each in purchases), ZERO),
        packs={place: count for each in purchases for place, count in each.packs.items()},
        quotes=frozenset().union(*(each.quotes for each in purchases)),
    )
