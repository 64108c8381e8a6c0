"""Bounds what it costs to bring each quote's goods up to its deal's goal.

This is Lagrangian relaxation. A quote is imagined to give a rebate, a share from 0 to 1 of its
goods, and to charge that share of its goal up front. No order that reaches the goal, or pays the
difference, loses by that. So any rebates give a lower bound, and each bundle can be bought alone.
"""
from collections import defaultdict
from dataclasses import dataclass
from decimal import Decimal
from typing import NamedTuple

from .money import CENT, IMPOSSIBLE, REBATE_STEP, ZERO
from .normalize import Ladder
from .steering import Steering
from .terms import Deal, Prices, most_goods
from .work import Work

MOST_REMEMBERED = 32


@dataclass(frozen=True)
class Branch:
    """The orders that earn these deals, avoid these quotes and keep to the steering's limits."""

    deals: dict[int, Deal]
    banned: frozenset[int]
    steering: Steering

    def up_front(self) -> dict[int, Decimal]:
        """What each deal costs before any goods."""
        rebates = self.steering.rebates
        return {at: deal.charge + deal.goal * rebates.get(at, 0) for at, deal in self.deals.items()}


class Market:
    """Buys the bundles, and remembers recent purchases as a quick guide to what else is there."""

    def __init__(self, bundles, prices: Prices, work: Work):
        self.bundles = bundles
        self.prices = prices
        self.work = work
        self.recent = [{} for _ in bundles]
        self.offered = defaultdict(list)  # By quote.
        for place in sorted(place for bundle in bundles for place in bundle.places):
            self.offered[place[0]].append(prices.ladders[place])

    def buy(self, branch: Branch):
        purchases = [bundle.buy(branch.banned, branch.steering) for bundle in self.bundles]
        for recent, purchase in zip(self.recent, purchases):
            if purchase.cost < IMPOSSIBLE:  # Otherwise it may be just part of a match group.
                packs = purchase.packs
                self.work.spend(1 + len(packs))
                key = frozenset(packs.items())
                recent[key] = recent.pop(key, None) or (packs, self.prices.goods(packs))
                if len(recent) > MOST_REMEMBERED:
                    del recent[next(iter(recent))]
        return purchases

    def lines(self, quote: int, branch: Branch) -> list[Ladder]:
        self.work.spend(3 * len(self.offered[quote]))
        return [branch.steering.limited(ladder) for ladder in self.offered[quote]]

    def can_earn_deals(self, branch: Branch, goods) -> bool:
        """Whether each deal that these goods don't earn could be, within the branch's limits."""
        return all(
            goods.get(quote, ZERO) >= deal.at_least
            or sum(map(most_goods, self.lines(quote, branch))) >= deal.at_least
            for quote, deal in branch.deals.items()
        )

    def options(self, branch: Branch):
        """For each bundle, the packs and goods of its recent purchases that are in the branch."""
        options = []
        for bundle, recent in zip(self.bundles, self.recent):
            own = branch.steering.only((), bundle.places)
            self.work.spend(1 + len(branch.steering.limits) // 8 + len(recent) // 2)
            options.append([
                (packs, goods)
                for packs, goods in recent.values()
                if branch.banned.isdisjoint(goods) and own.allows(packs)
            ])
        return options

    def better_rebates(self, branch: Branch):
        """Returns rebates that look better, and about how much they'd add to the bound."""
        options = [[goods for _, goods in each] for each in self.options(branch)]
        deals, rebates = branch.deals, branch.steering.rebates
        size = sum(len(goods) for each in options for goods in each)
        rebates = {quote: rebates.get(quote, ZERO) for quote, deal in deals.items() if deal.goal}
        costs = [[rebated_cost(goods, rebates) for goods in each] for each in options]
        gain = ZERO
        for _ in range(3):
            before = gain
            for quotes in _directions(rebates):
                if self.work.is_used_up():
                    break
                self.work.spend(5 + size)
                spends = [
                    [sum(goods[quote] for quote in goods if quote in quotes) for goods in each]
                    for each in options
                ]
                step, rise = _best_step(
                    [list(zip(*pair)) for pair in zip(costs, spends)],
                    goal=sum(deals[quote].goal for quote in quotes),
                    low=-min(rebates[quote] for quote in quotes),
                    high=1 - max(rebates[quote] for quote in quotes),
                )
                if rise > 0:
                    gain += rise
                    rebates |= {quote: rebates[quote] + step for quote in quotes}
                    costs = [[c - step * s for c, s in zip(*pair)] for pair in zip(costs, spends)]
            if gain - before < CENT:
                break
        return {quote: rebate for quote, rebate in rebates.items() if rebate}, gain


def rebated_cost(goods: dict[int, Decimal], rebates) -> Decimal:
    return sum(cost - cost * rebates.get(quote, ZERO) for quote, cost in goods.items())


def _directions(rebates):
    """Sets of quotes to move together. Those that compete for the same goods can't move alone."""
    for quote in list(rebates):
        yield {quote}
    given = {quote for quote in rebates if rebates[quote]}
    if len(given) > 1:
        yield given
    if len(rebates) > max(len(given), 1):
        yield set(rebates)


class _Tangent(NamedTuple):
    height: Decimal
    slope: Decimal
    step: Decimal  # Where it touches.

    def at(self, step: Decimal) -> Decimal:
        return self.height + self.slope * (step - self.step)


def _best_step(options, goal, low, high):
    """The change of rebate that raises the bound most, given each option's cost and spend.

    The bound is concave and made of straight pieces, so this keeps a tangent on each side of its
    peak, and looks next at where they cross.
    """

    def tangent(step):
        cheapest = [min([(cost - step * spend, spend) for cost, spend in each]) for each in options]
        height = sum(cost for cost, _ in cheapest) + step * goal
        return _Tangent(height, goal - sum(spend for _, spend in cheapest), step)

    start = tangent(ZERO)
    left, right = (start, tangent(high)) if start.slope > 0 else (tangent(low), start)
    while left.slope > 0 > right.slope:
        crossing = (right.at(ZERO) - left.at(ZERO)) / (left.slope - right.slope)
        step = max(crossing.quantize(REBATE_STEP), left.step + REBATE_STEP)
        if step >= right.step:
            break
        middle = tangent(step)
        left, right = (middle, right) if middle.slope > 0 else (left, middle)
    peak = max(left, right)
    return peak.step, peak.height - start.height
