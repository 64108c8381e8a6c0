"""Decides which deliveries are worth paying for.

This is a branch and bound over the quotes. A branch has paid for some deliveries and banned
others, and the branch with the lowest bound is explored first.
"""
import heapq
from collections import deque
from dataclasses import replace
from itertools import count

from .bundles import combine
from .cover import Purchase
from .money import IMPOSSIBLE, ZERO

NOTHING_YET = Purchase(IMPOSSIBLE, {}, frozenset())


def cheapest_split(bundles, charges) -> Purchase:
    """Returns a purchase of all the bundles, whose cost includes its deliveries."""
    search = _Search(bundles, charges)
    free = frozenset(quote for quote, charge in enumerate(charges) if not charge)
    search.explore(ZERO, paid=free, banned=frozenset())
    while search.branches and search.branches[0][0] < search.best.cost:
        bound, _, paid, banned = heapq.heappop(search.branches)
        search.explore(bound, paid, banned)
    return search.best


class _Search:
    def __init__(self, bundles, charges):
        self.bundles = bundles
        self.charges = charges
        self.best = NOTHING_YET
        self.branches = []
        self.newest_first = count(step=-1)

    def buy(self, banned) -> list[Purchase]:
        """Buys each bundle wherever it's cheapest, and keeps the order if it's the best so far."""
        purchases = [bundle.buy(banned) for bundle in self.bundles]
        order = combine(purchases)
        cost = order.cost + sum(self.charges[quote] for quote in order.quotes)
        if cost < self.best.cost:
            self.best = replace(order, cost=cost)
        return purchases

    def explore(self, inherited_bound, paid, banned):
        purchases = self.buy(banned)
        if any(each.cost == IMPOSSIBLE for each in purchases):
            return

        bound, unshared = self.lower_bound(purchases, paid, banned)
        bound = max(bound, inherited_bound)
        unpaid = {quote for each in purchases for quote in each.quotes} - paid
        if not unpaid or bound >= self.best.cost:
            return

        # The deliveries whose whole charge is in the bound often make a good order.
        self.buy(banned | {quote for quote, left in enumerate(unshared) if left} - paid)

        quote = min(sorted(unpaid), key=lambda each: (unshared[each], -self.charges[each]))
        for branch in (paid, banned | {quote}), (paid | {quote}, banned):
            heapq.heappush(self.branches, (bound, next(self.newest_first), *branch))

    def lower_bound(self, purchases, paid, banned):
        """Returns a cost that no order in the branch is below, and what it omits of each charge.

        This is dual ascent, as for facility location. Either a bundle pays more to avoid its
        favorite quotes, or one of their deliveries is paid for. So the smaller of the two can be
        added to the bound, provided that no part of a charge is counted for two bundles.
        """
        bound = sum(each.cost for each in purchases) + sum(self.charges[quote] for quote in paid)
        unshared = list(self.charges)
        rising = deque((bundle, each, frozenset()) for bundle, each in zip(self.bundles, purchases))
        while rising:
            bundle, purchase, avoided = rising.popleft()
            if purchase.quotes <= paid:
                continue
            avoided |= {max(sorted(purchase.quotes - paid), key=unshared.__getitem__)}
            available = min(unshared[quote] for quote in avoided)
            if not available:
                continue

            alternative = bundle.buy(banned | avoided)
            rise = min(alternative.cost - purchase.cost, available)
            bound += rise
            for quote in avoided:
                unshared[quote] -= rise
            if rise < available:
                rising.append((bundle, alternative, avoided))
        return bound, unshared
