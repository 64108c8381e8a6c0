"""Decides which deliveries are worth paying for.

This is a branch and bound over the quotes. A branch has paid for some deliveries and banned
others, and the branch with the lowest bound is explored first. It runs in rounds, each of which
gives more work to the materials that the one before couldn't settle.
"""
import heapq
from collections import deque
from dataclasses import replace
from functools import partial
from itertools import count

from .bundles import combine
from .cover import NO_PURCHASE, Purchase
from .money import IMPOSSIBLE, ZERO
from .work import Work


def cheapest_split(bundles, charges, work: Work, to_beat: Purchase = NO_PURCHASE) -> Purchase:
    """Returns a purchase of all the bundles, whose cost and floor include deliveries."""
    return in_rounds(partial(_search_round, bundles, charges, work), bundles, work, to_beat)


def in_rounds(search_round, bundles, work: Work, to_beat: Purchase) -> Purchase:
    best, floor = to_beat, ZERO
    for material_limit in work.material_limits:
        work.material_limit = material_limit
        best = search_round(best)
        floor = max(floor, best.floor)
        if floor == best.cost or work.is_used_up():
            break
        for bundle in bundles:
            bundle.forget_unsettled()
    return replace(best, floor=floor)


def _search_round(bundles, charges, work: Work, to_beat: Purchase) -> Purchase:
    search = _Search(bundles, charges, work, to_beat)
    free = frozenset(quote for quote, charge in enumerate(charges) if not charge)
    search.explore(ZERO, paid=free, banned=frozenset())
    while search.branches and search.branches[0][0] < search.best.cost and not work.is_used_up():
        bound, _, paid, banned = heapq.heappop(search.branches)
        search.explore(bound, paid, banned)

    unexplored = [bound for bound, *_ in search.branches]
    return replace(search.best, floor=min(search.best.cost, search.lowest_leaf, *unexplored))


class _Search:
    def __init__(self, bundles, charges, work, to_beat):
        self.buyers = [bundle.buy for bundle in bundles]
        self.charges = charges
        self.work = work
        self.best = to_beat
        self.lowest_leaf = IMPOSSIBLE
        self.branches = []
        self.newest_first = count(step=-1)

    def buy(self, banned) -> list[Purchase]:
        """Buys each bundle wherever it's cheapest, and keeps the order if it's the best so far."""
        purchases = [buy(banned) for buy in self.buyers]
        order = combine(purchases)
        cost = order.cost + sum(self.charges[quote] for quote in order.quotes)
        if cost < self.best.cost:
            self.best = replace(order, cost=cost)
        return purchases

    def explore(self, inherited_bound, paid, banned):
        purchases = self.buy(banned)
        if any(each.cost == IMPOSSIBLE for each in purchases):
            return

        bound, unshared = lower_bound(self.buyers, purchases, self.charges, paid, banned, self.work)
        bound = max(bound, inherited_bound)
        unpaid = {quote for each in purchases for quote in each.quotes} - paid
        if not unpaid or bound >= self.best.cost:
            # This is below the best cost only if some material's search was cut short.
            self.lowest_leaf = min(self.lowest_leaf, bound)
            return

        # The deliveries whose whole charge is in the bound often make a good order.
        self.buy(banned | {quote for quote, left in enumerate(unshared) if left} - paid)

        quote = min(sorted(unpaid), key=lambda each: (unshared[each], -self.charges[each]))
        for branch in (paid, banned | {quote}), (paid | {quote}, banned):
            heapq.heappush(self.branches, (bound, next(self.newest_first), *branch))


def lower_bound(buyers, purchases, charges, paid, banned, work: Work):
    """Returns a cost that no order in the branch is below, and what it omits of each charge.

    This is dual ascent, as for facility location. Either a bundle pays more to avoid its
    favorite quotes, or one of their deliveries is paid for. So the smaller of the two can be
    added to the bound, provided that no part of a charge is counted for two bundles.
    """
    bound = sum(each.floor for each in purchases) + sum(charges[quote] for quote in paid)
    unshared = list(charges)
    rising = deque((buy, each, each.floor, frozenset()) for buy, each in zip(buyers, purchases))
    while rising and not work.is_used_up():
        buy, purchase, counted, avoided = rising.popleft()
        if purchase.quotes <= paid:
            continue
        avoided |= {max(sorted(purchase.quotes - paid), key=unshared.__getitem__)}
        available = min(unshared[quote] for quote in avoided)
        if not available:
            continue

        alternative = buy(banned | avoided)
        rise = min(max(alternative.floor - counted, ZERO), available)
        bound += rise
        for quote in avoided:
            unshared[quote] -= rise
        if rise < available:
            rising.append((buy, alternative, counted + rise, avoided))
    return bound, unshared
