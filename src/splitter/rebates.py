"""Bounds what it costs to bring each quote's goods up to its deal's goal.

This is Lagrangian relaxation. A quote is imagined to give a rebate, a share from 0 to 1 of its
goods, and to charge that share of its goal up front. No order that reaches the goal, or pays the
difference, loses by that. So any rebates give a lower bound, and each bundle can be bought alone.
"""
from collections import deque
from decimal import Decimal

from .money import CENT, REBATE_STEP, ZERO
from .terms import Deal, Prices
from .work import Work


class Market:
    """Buys the bundles, and remembers the goods of recent purchases to choose rebates by."""

    def __init__(self, bundles, prices: Prices, work: Work):
        self.bundles = bundles
        self.prices = prices
        self.work = work
        self.seen = [deque(maxlen=32) for _ in bundles]

    def buy(self, banned, rebates):
        purchases = [bundle.buy(banned, rebates) for bundle in self.bundles]
        for seen, purchase in zip(self.seen, purchases):
            self.work.spend(2 + len(purchase.packs))
            if goods := self.prices.goods(purchase.packs):
                if goods in seen:
                    seen.remove(goods)
                seen.append(goods)
        return purchases

    def better_rebates(self, banned, deals: dict[int, Deal], rebates):
        """Returns rebates that look better, and what they'd add to the bound at most."""
        options = [[goods for goods in seen if banned.isdisjoint(goods)] for seen in self.seen]
        size = sum(len(goods) for each in options for goods in each)
        rebates = {quote: rebates.get(quote, ZERO) for quote, deal in deals.items() if deal.goal}
        costs = [[rebated_cost(goods, rebates) for goods in each] for each in options]
        gain = ZERO
        for _ in range(3):
            before = gain
            for quotes in _directions(rebates):
                if self.work.is_used_up():
                    break
                self.work.spend(5 + size)
                spends = [
                    [sum(goods[quote] for quote in goods if quote in quotes) for goods in each]
                    for each in options
                ]
                step, rise = _best_step(
                    [list(zip(*pair)) for pair in zip(costs, spends)],
                    goal=sum(deals[quote].goal for quote in quotes),
                    low=-min(rebates[quote] for quote in quotes),
                    high=1 - max(rebates[quote] for quote in quotes),
                )
                if rise > 0:
                    gain += rise
                    rebates |= {quote: rebates[quote] + step for quote in quotes}
                    costs = [[c - step * s for c, s in zip(*pair)] for pair in zip(costs, spends)]
            if gain - before < CENT:
                break
        return {quote: rebate for quote, rebate in rebates.items() if rebate}, gain


def rebated_cost(goods: dict[int, Decimal], rebates) -> Decimal:
    return sum(cost - cost * rebates.get(quote, ZERO) for quote, cost in goods.items())


def _directions(rebates):
    """Sets of quotes to move together. Those that compete for the same goods can't move alone."""
    for quote in list(rebates):
        yield {quote}
    given = {quote for quote in rebates if rebates[quote]}
    if len(given) > 1:
        yield given
    if len(rebates) > max(len(given), 1):
        yield set(rebates)


def _best_step(options, goal, low, high):
    """The change of rebate that raises the bound most, given each option's cost and spend.

    The bound is concave and made of straight pieces, so this keeps a tangent on each side of its
    peak, and looks next at where they cross.
    """

    def tangent(step):
        cheapest = [min([(cost - step * spend, spend) for cost, spend in each]) for each in options]
        value = sum(cost for cost, _ in cheapest) + step * goal
        return value, goal - sum(spend for _, spend in cheapest), step

    start = tangent(ZERO)
    left, right = (start, tangent(high)) if start[1] > 0 else (tangent(low), start)
    while left[1] > 0 > right[1]:
        step = (right[0] - left[0] + left[1] * left[2] - right[1] * right[2]) / (left[1] - right[1])
        step = max(step.quantize(REBATE_STEP), left[2] + REBATE_STEP)
        if step >= right[2]:
            break
        middle = tangent(step)
        left, right = (middle, right) if middle[1] > 0 else (left, middle)
    value, _, step = max(left, right)
    return step, value - start[0]
