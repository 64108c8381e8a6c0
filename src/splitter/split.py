"""Decides which deliveries are worth paying for, where each quote has one flat charge.

This is a branch and bound over the quotes. A branch has paid for some deliveries and banned
others, and the branch with the lowest bound is explored first.
"""
from .branching import Frontier, in_rounds, lower_bound
from .bundles import combine
from .cover import NO_PURCHASE, Purchase
from .money import IMPOSSIBLE, ZERO
from .work import Work


def cheapest_split(bundles, charges, work: Work, to_beat: Purchase = NO_PURCHASE) -> Purchase:
    """Returns a purchase of all the bundles, whose cost and floor include deliveries."""
    return in_rounds(
        lambda best: _DeliverySearch(bundles, charges, work, best).run(), bundles, work, to_beat
    )


class _DeliverySearch:
    def __init__(self, bundles, charges, work, to_beat):
        self.buyers = [bundle.buy for bundle in bundles]
        self.charges = charges
        self.work = work
        self.frontier = Frontier(to_beat)

    def run(self) -> Purchase:
        free = frozenset(quote for quote, charge in enumerate(self.charges) if not charge)
        self.explore(ZERO, paid=free, banned=frozenset())
        while self.frontier.might_improve() and not self.work.is_used_up():
            bound, _, (paid, banned) = self.frontier.pop()
            self.explore(bound, paid, banned)
        return self.frontier.result()

    def buy(self, banned) -> list[Purchase]:
        """Buys each bundle wherever it's cheapest, and keeps the order if it's the best so far."""
        purchases = [buy(banned) for buy in self.buyers]
        order = combine(purchases)
        cost = order.cost + sum(self.charges[quote] for quote in order.quotes)
        self.frontier.keep_if_best(order, cost)
        return purchases

    def explore(self, inherited_bound, paid, banned):
        purchases = self.buy(banned)
        if any(each.cost == IMPOSSIBLE for each in purchases):
            return

        bound, unshared = lower_bound(self.buyers, purchases, self.charges, paid, banned, self.work)
        bound = max(bound, inherited_bound)
        unpaid = {quote for each in purchases for quote in each.quotes} - paid
        if not unpaid or bound >= self.frontier.best.cost:
            self.frontier.note_leaf(bound)
            return

        # The deliveries whose whole charge is in the bound often make a good order.
        self.buy(banned | {quote for quote, left in enumerate(unshared) if left} - paid)

        quote = min(sorted(unpaid), key=lambda each: (unshared[each], -self.charges[each]))
        for branch in (paid, banned | {quote}), (paid | {quote}, banned):
            self.frontier.push(self.frontier.entry(bound, branch))
