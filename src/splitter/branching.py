"""What the branch and bound in split.py shares with the one in deals.py."""
import heapq
from collections import deque
from dataclasses import replace
from decimal import Decimal
from itertools import count
from typing import Any, NamedTuple

from .cover import Purchase
from .money import IMPOSSIBLE, ZERO
from .work import Work


class Entry(NamedTuple):
    """Orders that haven't been explored. Entries sort by bound, and then with the newest first."""

    bound: Decimal
    rank: int
    unexplored: Any  # In whatever form the search keeps them.


class Frontier:
    """The best order so far, and the branches that might still have a better one."""

    def __init__(self, to_beat: Purchase):
        self.best = to_beat
        self._lowest_leaf = IMPOSSIBLE
        self._heap = []
        self._newest_first = count(step=-1)

    def keep_if_best(self, order: Purchase, delivered_cost: Decimal):
        if delivered_cost < self.best.cost:
            self.best = replace(order, cost=delivered_cost)

    def note_leaf(self, bound: Decimal):
        """Notes a branch that won't be split. Its bound is below the best cost only if some
        material's search was cut short."""
        self._lowest_leaf = min(self._lowest_leaf, bound)

    def entry(self, bound: Decimal, unexplored) -> Entry:
        return Entry(bound, next(self._newest_first), unexplored)

    def push(self, entry: Entry):
        heapq.heappush(self._heap, entry)

    def pop(self) -> Entry:
        return heapq.heappop(self._heap)

    def lowest_bound(self, default: Decimal = IMPOSSIBLE) -> Decimal:
        return self._heap[0].bound if self._heap else default

    def might_improve(self) -> bool:
        return self.lowest_bound() < self.best.cost

    def result(self) -> Purchase:
        """The best order, with a floor that no order is below."""
        return replace(self.best, floor=min(self.best.cost, self._lowest_leaf, self.lowest_bound()))


def in_rounds(search_round, bundles, work: Work, to_beat: Purchase) -> Purchase:
    """Each round gives more work to the materials that the one before couldn't settle."""
    best, floor = to_beat, ZERO
    for material_limit in work.material_limits:
        work.material_limit = material_limit
        best = search_round(best)
        floor = max(floor, best.floor)
        if floor == best.cost or work.is_used_up():
            break
        for bundle in bundles:
            bundle.forget_unsettled()
    return replace(best, floor=floor)


def lower_bound(buyers, purchases, charges, paid, banned, work: Work):
    """Returns a cost that no order in the branch is below, and what it omits of each charge.

    This is dual ascent, as for facility location. Either a bundle pays more to avoid its
    favorite quotes, or one of their deliveries is paid for. So the smaller of the two can be
    added to the bound, provided that no part of a charge is counted for two bundles.
    """
    bound = sum(each.floor for each in purchases) + sum(charges[quote] for quote in paid)
    unshared = list(charges)
    rising = deque((buy, each, each.floor, frozenset()) for buy, each in zip(buyers, purchases))
    while rising and not work.is_used_up():
        buy, purchase, counted, avoided = rising.popleft()
        if purchase.quotes <= paid:
            continue
        avoided |= {max(sorted(purchase.quotes - paid), key=unshared.__getitem__)}
        available = min(unshared[quote] for quote in avoided)
        if not available:
            continue

        alternative = buy(banned | avoided)
        rise = min(max(alternative.floor - counted, ZERO), available)
        bound += rise
        for quote in avoided:
            unshared[quote] -= rise
        if rise < available:
            rising.append((buy, alternative, counted + rise, avoided))
    return bound, unshared
