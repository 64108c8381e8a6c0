"""Decides which deal to aim for on each quote, where some have delivery discounts or minimums.

Like split.py, this is a branch and bound over the quotes. A branch has banned some, and has chosen
a deal for others. Any quote that's still open counts at its lowest charge, with no minimum.
"""
import heapq
from dataclasses import dataclass, replace
from decimal import Decimal
from functools import partial
from itertools import count

from .bundles import combine
from .cover import NO_PURCHASE, Purchase
from .money import CENT, IMPOSSIBLE, ZERO, round_up
from .rebates import Market
from .split import in_rounds, lower_bound
from .terms import Deal, Prices
from .trim import trimmed
from .work import Work


def cheapest_deals(bundles, prices: Prices, work: Work, to_beat=NO_PURCHASE) -> Purchase:
    """Returns a purchase of all the bundles, whose cost and floor allow for the terms."""
    market = Market(bundles, prices, work)
    best = in_rounds(lambda best: _Search(market, best).run(), bundles, work, to_beat)
    packs = trimmed(best.packs, prices)
    return replace(best, cost=prices.total(packs), packs=packs)


@dataclass(frozen=True)
class _Branch:
    deals: dict[int, Deal]
    banned: frozenset[int]
    rebates: dict[int, Decimal]

    def choosing(self, quote: int, deal: Deal | None) -> "_Branch":
        """With no deal, the quote is banned."""
        if deal is None:
            return replace(self, banned=self.banned | {quote})
        return replace(self, deals=self.deals | {quote: deal})


class _Search:
    def __init__(self, market: Market, to_beat: Purchase):
        self.market = market
        self.prices = market.prices
        self.terms = market.prices.terms
        self.work = market.work
        self.quotes = frozenset().union(*(bundle.quotes for bundle in market.bundles))
        self.best = to_beat
        self.lowest_leaf = IMPOSSIBLE
        self.branches = []
        self.newest_first = count(step=-1)

    def run(self) -> Purchase:
        free = {at: self.terms[at].deals[0] for at in self.quotes if self.terms[at].is_free()}
        self.explore(ZERO, _Branch(free, frozenset(), {}))
        while self.branches and self.branches[0][0] < self.best.cost and not self.work.is_used_up():
            bound, _, branch = heapq.heappop(self.branches)
            self.explore(bound, branch)

        unexplored = [bound for bound, *_ in self.branches]
        return replace(self.best, floor=min(self.best.cost, self.lowest_leaf, *unexplored))

    def rules_out(self, bound) -> bool:
        return bound > self.best.cost - CENT

    def consider(self, packs):
        self.work.spend(2 * len(packs))
        cost = self.prices.total(packs)
        if cost < self.best.cost:
            self.best = Purchase(cost, ZERO, packs, frozenset(quote for quote, _ in packs))

    def bound(self, branch: _Branch):
        """Returns a cost that no order in the branch is below, before open quotes' charges."""
        purchases = self.market.buy(branch.banned, branch.rebates)
        if any(each.cost == IMPOSSIBLE for each in purchases):
            return IMPOSSIBLE
        self.consider(combine(purchases).packs)
        return sum(each.floor for each in purchases) + sum(
            deal.up_front(branch.rebates.get(quote, ZERO)) for quote, deal in branch.deals.items()
        )

    def tuned(self, branch: _Branch):
        """Returns the highest bound that it finds, and the branch with the rebates for it."""
        best = self.bound(branch), branch
        for _ in range(5):
            if self.rules_out(best[0]) or self.work.is_used_up():
                break
            rebates, gain = self.market.better_rebates(branch.banned, branch.deals, best[1].rebates)
            if gain < CENT:
                break
            branch = replace(branch, rebates=rebates)
            best = max(best, (self.bound(branch), branch), key=lambda pair: pair[0])
        return best

    def explore(self, inherited_bound, branch: _Branch):
        self.work.spend(len(self.terms))
        bound, branch = self.tuned(branch)
        if self.rules_out(bound):
            return

        charges = [terms.deals[-1].charge for terms in self.terms]
        for quote, deal in branch.deals.items():
            charges[quote] = deal.up_front(branch.rebates.get(quote, ZERO))
        buyers = [partial(bundle.buy, rebates=branch.rebates) for bundle in self.market.bundles]
        purchases = [buy(branch.banned) for buy in buyers]
        paid = frozenset(branch.deals)
        bound, unshared = lower_bound(buyers, purchases, charges, paid, branch.banned, self.work)
        bound = max(round_up(bound), inherited_bound)
        undecided = sorted(self.quotes - paid - branch.banned)
        if not undecided or bound >= self.best.cost:
            self.lowest_leaf = min(self.lowest_leaf, bound)
            return

        goods = self.prices.goods(combine(purchases).packs)

        def left_out(quote):
            """How much of what the quote's order would cost is missing from the bound."""
            if quote not in goods:
                return -1
            counted = goods[quote] + charges[quote] - unshared[quote]
            return self.terms[quote].total(goods[quote]) - counted

        quote = max(undecided, key=left_out)
        for deal in None, *self.terms[quote].deals:
            entry = bound, next(self.newest_first), branch.choosing(quote, deal)
            heapq.heappush(self.branches, entry)
