"""Decides which deal to aim for on each quote, where some have delivery discounts or minimums.

Like split.py, this is a branch and bound. A branch has banned some quotes, and has chosen a deal
for others. Any that's still open counts at its lowest charge, with no minimum. Once no open quote
is in the way, a branch is split on a line's count of packs.

If there's only one quote to buy from, and branching hasn't settled it in the steps that table.py
would take, that table settles it instead.
"""
from dataclasses import replace
from functools import partial
from operator import itemgetter

from .branching import Entry, Frontier, in_rounds, lower_bound
from .bundles import combine
from .counts import split_on_count
from .cover import NO_PURCHASE, Purchase
from .money import CENT, IMPOSSIBLE, ZERO, round_up
from .rebates import Branch, Market
from .steering import Steering
from .table import affordable_table
from .terms import Prices
from .trim import trimmed
from .work import Work

EVERY_ORDER = Branch({}, frozenset(), Steering({}, {}))


def cheapest_deals(bundles, prices: Prices, work: Work, to_beat=NO_PURCHASE) -> Purchase:
    """Returns a purchase of all the bundles, whose cost and floor allow for the terms."""
    market = Market(bundles, prices, work)
    best = in_rounds(partial(_search_round, market), bundles, work, to_beat)
    packs = trimmed(best.packs, prices)
    return replace(best, cost=prices.total(packs), packs=packs)


def _search_round(market: Market, to_beat: Purchase) -> Purchase:
    search = _DealSearch(market, to_beat)
    first = search.start()
    if first.is_settled():
        return first

    table = affordable_table(market, first.cost)
    if table is None:
        return search.run(work_to_leave=0)

    # Branching is usually quicker than a table, so it goes first, for as many steps.
    found = search.run(work_to_leave=max(market.work.left - table.steps, table.steps))
    return found if found.is_settled() else table.cheapest()


class _DealSearch:
    def __init__(self, market: Market, to_beat: Purchase):
        self.market = market
        self.prices = market.prices
        self.terms = market.prices.terms
        self.work = market.work
        self.frontier = Frontier(to_beat)

    def start(self) -> Purchase:
        if root := self.explore(ZERO, EVERY_ORDER):
            self.frontier.push(root)
            self.drop_small_orders()
        return self.frontier.result()

    def run(self, work_to_leave: int) -> Purchase:
        while self.frontier.might_improve() and self.work.left > work_to_leave:
            bound, _, parts = self.frontier.pop()
            self.dive(bound, parts)
        return self.frontier.result()

    def drop_small_orders(self):
        """Tries doing without each order in turn. Among many quotes, no dive may reach its end."""
        packs = combine(self.market.buy(EVERY_ORDER)).packs
        goods, cost = self.prices.goods(packs), self.prices.total(packs)
        banned = frozenset(self.market.offered.keys() - goods.keys())
        work_to_leave = self.work.left // 2
        for quote in sorted(goods, key=goods.get):
            if self.work.left <= work_to_leave:
                break
            _, without = self.buy(replace(EVERY_ORDER, banned=banned | {quote}))
            if without <= cost:
                cost, banned = without, banned | {quote}

    def dive(self, bound, parts: list[Branch]):
        """Follows the most promising part downward, since good orders only turn up deep down."""
        while explored := sorted(self.explore_all(bound, parts)):
            for each in explored[1:]:
                self.frontier.push(each)
            bound, _, parts = explored[0]

            # It gives up once another branch could save twice as much.
            best, lowest = self.frontier.best.cost, self.frontier.lowest_bound(default=bound)
            if self.work.is_used_up() or best - lowest > 2 * (best - bound):
                self.frontier.push(explored[0])
                return

    def explore_all(self, bound, parts: list[Branch]):
        for at, part in enumerate(parts):
            if self.work.is_used_up():
                yield self.frontier.entry(bound, parts[at:])
                return
            if entry := self.explore(bound, part):
                yield entry

    def rules_out(self, bound) -> bool:
        return bound > self.frontier.best.cost - CENT

    def buy(self, branch: Branch):
        """Buys each bundle as the branch steers it, and keeps the order if it's the best so far.

        Returns the branch's bound before open quotes' charges, and what the order really costs.
        """
        purchases = self.market.buy(branch)
        order = combine(purchases)
        if order.cost == IMPOSSIBLE:
            return IMPOSSIBLE, IMPOSSIBLE

        self.work.spend(2 * len(order.packs))
        cost = self.prices.total(order.packs)
        self.frontier.keep_if_best(order, cost)
        return order.floor + sum(branch.up_front().values()), cost

    def tuned(self, branch: Branch):
        """Returns the highest bound that it finds, and the branch with the rebates for it."""
        bound, _ = self.buy(branch)
        for _ in range(5):
            if self.rules_out(bound) or self.work.is_used_up():
                break
            rebates, gain = self.market.better_rebates(branch)
            if gain < CENT:
                break
            tried = replace(branch, steering=replace(branch.steering, rebates=rebates))
            bound, branch = max((bound, branch), (self.buy(tried)[0], tried), key=itemgetter(0))
        return bound, branch

    def explore(self, inherited_bound, branch: Branch) -> Entry | None:
        """Returns the branch's entry for the heap, with its parts, unless it's finished with."""
        bound, branch = self.tuned(branch)
        if self.rules_out(bound):
            return

        self.work.spend(len(self.terms) // 8)
        paid = branch.up_front()
        charges = [paid.get(at, terms.deals[-1].charge) for at, terms in enumerate(self.terms)]
        buyers = [partial(bundle.buy, steering=branch.steering) for bundle in self.market.bundles]
        purchases = self.market.buy(branch)
        bound, _ = lower_bound(buyers, purchases, charges, set(paid), branch.banned, self.work)
        bound = max(round_up(bound), inherited_bound)
        if self.rules_out(bound):
            return

        goods = self.prices.goods(combine(purchases).packs)
        if parts := self.split_on_quote(branch, goods):
            return self.frontier.entry(bound, parts)
        if not self.market.can_earn_deals(branch, goods):
            return  # The branch has no orders at all.
        if parts := split_on_count(self.market, branch, purchases):
            return self.frontier.entry(bound, parts)
        self.frontier.note_leaf(bound)

    def split_on_quote(self, branch: Branch, goods) -> list[Branch]:
        """Decides the open quote that adds the most to these goods' cost, if any adds to it."""
        added = {
            quote: self.terms[quote].total(spent) - spent
            for quote, spent in goods.items()
            if quote not in branch.deals
        }
        if not any(added.values()):
            return []
        quote = max(added, key=added.get)
        self.work.spend(len(self.terms[quote].deals) * (3 + len(branch.deals) // 8))
        return [replace(branch, banned=branch.banned | {quote})] + [
            replace(branch, deals=branch.deals | {quote: deal}) for deal in self.terms[quote].deals
        ]
