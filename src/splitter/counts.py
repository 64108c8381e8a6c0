"""Splits a branch on the count of one line, where rebates alone can't bring goods to a goal."""
from dataclasses import replace
from math import inf

from .bundles import combine
from .money import ZERO, packs_to_reach
from .normalize import Ladder, tier_for
from .rebates import Branch, Market, rebated_cost
from .terms import ladder_cost


def split_on_count(market: Market, branch: Branch, purchases) -> list[Branch]:
    """Returns two branches that have all of this one's orders, or none if no split would help.

    `purchases` are the branch's cheapest, under its rebates.
    """
    packs = combine(purchases).packs
    goods = market.prices.goods(packs)
    misses = []
    for quote, deal in branch.deals.items():
        spent, rebate = goods.get(quote, ZERO), branch.steering.rebates.get(quote, ZERO)
        is_unearned = spent < deal.at_least

        # This is what the order pays beyond the bound. Under a full rebate, so long as the deal is
        # earned, the rest of the goal costs the same in goods as in a difference.
        gap = (deal.at_least if is_unearned and rebate == 1 else deal.goal) - spent
        loss = gap * (1 - rebate) if gap > 0 else -gap * rebate
        if is_unearned or loss:
            misses.append((is_unearned, abs(gap) if is_unearned else loss, quote, gap))
    if not misses:
        return []

    *_, quote, gap = max(misses)
    move = _cheapest_move(market, branch, purchases, quote, gap)
    move = move or _any_move(market.lines(quote, branch), packs, gap)
    if not move:
        return []

    ladder, toward = move
    place = ladder[0].place
    cut = _cut(ladder, packs.get(place, 0), toward, gap)
    steering = branch.steering
    least, most = steering.limits.get(place, (0, ladder[0].stock))
    return [
        replace(branch, steering=replace(steering, limits=steering.limits | {place: limit}))
        for limit in [(least, cut - 1), (cut, most)]
    ]


def _cheapest_move(market: Market, branch: Branch, purchases, quote: int, gap):
    """Of the recent purchases, finds the one that moves the quote's goods toward their goal at the
    best rate. Returns the line that it moves most, and the count that it gives that line."""
    moves = []
    for purchase, options in zip(purchases, market.options(branch)):
        spent = market.prices.goods(purchase.packs).get(quote, ZERO)
        for packs, goods in options:
            moved = goods.get(quote, ZERO) - spent
            if moved * gap > 0:
                extra = rebated_cost(goods, branch.steering.rebates) - purchase.cost
                moves.append((extra / abs(moved), purchase.packs, packs))
    if not moves:
        return None

    _, before, after = min(moves, key=lambda move: move[0])

    def progress(ladder):
        place = ladder[0].place
        old, new = (ladder_cost(ladder, packs.get(place, 0)) for packs in (before, after))
        return (new - old) * gap

    lines = [market.prices.ladders[place] for place in before | after if place[0] == quote]
    ladder = max(lines, key=progress)
    return ladder, after.get(ladder[0].place, 0)


def _any_move(lines: list[Ladder], packs, gap):
    """Returns the line with the dearest packs that could still change, and how far it could go."""
    moves = [
        (ladder, end)
        for ladder in lines
        for end in (ladder[0].least, ladder[-1].most)
        if ladder[0].pack_price and end != packs.get(ladder[0].place, 0)
    ]

    # A move away from the goal comes last. It can help, since fewer packs may cost more.
    def promise(move):
        (tier, *_), end = move
        return (end > packs.get(tier.place, 0)) == (gap > 0), tier.pack_price

    return max(moves, key=promise, default=None)


def _cut(ladder: Ladder, count: int, toward: int | float, gap) -> int:
    """A count that's above the lower of the two, and no more than the higher."""
    low, high = sorted([count, toward])
    if high < inf and tier_for(ladder, low) is not tier_for(ladder, high):
        return tier_for(ladder, high).least

    closing = packs_to_reach(tier_for(ladder, count).pack_price, ladder_cost(ladder, count) + gap)
    if low < closing <= high and closing < inf:
        return closing
    return (low + high + 1) // 2 if high < inf else low + 1
