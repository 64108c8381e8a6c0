"""How a search with terms steers the purchase of each bundle."""
from collections import defaultdict
from dataclasses import dataclass, replace
from decimal import Decimal
from math import inf

from .cover import Purchase
from .money import ZERO
from .normalize import Ladder, tier_for
from .work import Work


@dataclass(frozen=True)
class Steering:
    rebates: dict[int, Decimal]  # By quote, and never 0. See rebates.py.
    limits: dict[tuple[int, int], tuple[int, int | float]]  # A line's least and most packs.

    def __hash__(self):
        return hash((frozenset(self.rebates.items()), frozenset(self.limits.items())))

    def only(self, quotes, places) -> "Steering":
        return Steering(
            {quote: rebate for quote, rebate in self.rebates.items() if quote in quotes},
            {place: limit for place, limit in self.limits.items() if place in places},
        )

    def allows(self, packs) -> bool:
        return all(least <= packs.get(at, 0) <= most for at, (least, most) in self.limits.items())

    def keeps(self, purchase: Purchase, earlier: "Steering") -> bool:
        """Whether a purchase that was the cheapest under an earlier steering must still be."""
        for place, (least, most) in earlier.limits.items():
            new_least, new_most = self.limits.get(place, (0, inf))
            if new_least < least or new_most > most:
                return False
        return (
            all(self.rebates.get(quote) == earlier.rebates.get(quote) for quote in purchase.quotes)
            and all(each <= earlier.rebates.get(at, ZERO) for at, each in self.rebates.items())
            and self.allows(purchase.packs)
        )

    def limited(self, ladder: Ladder) -> Ladder:
        least, most = self.limits.get(ladder[0].place, (0, inf))
        return [
            replace(tier, least=max(tier.least, least), most=min(tier.most, most))
            for tier in ladder
            if max(tier.least, least) <= min(tier.most, most)
        ]

    def ladders(self, offered: list[Ladder], work: Work) -> list[Ladder]:
        """The offers as a search for packs should see them."""
        limited, free = [], []
        for ladder in offered:
            if rebate := self.rebates.get(ladder[0].quote):
                work.spend(2 * len(ladder))
                ladder = [replace(at, rate=at.rate * (1 - rebate), rebate=rebate) for at in ladder]
            if ladder[0].place in self.limits:
                limited.append(self.limited(ladder))
            else:
                free.append(ladder)
        return [each for each in limited if each[-1].most] + _unbeaten(free, work)


def _unbeaten(ladders: list[Ladder], work: Work) -> list[Ladder]:
    """Leaves out an offer if the same packs can be had as soon, without limit, for no more.

    A supplier's deliveries often repeat one price list, and every mix of them would be tried.
    """
    kept, unlimited = [], defaultdict(list)
    for ladder in sorted(ladders, key=lambda each: (each[0].rate, each[0].stage)):
        rivals = unlimited[ladder[0].size]
        work.spend(2 + len(rivals))
        if not any(_beats(rival, ladder) for rival in rivals):
            kept.append(ladder)
            if ladder[0].stock == inf:
                rivals.append(ladder)
    return kept


def _beats(rival: Ladder, ladder: Ladder) -> bool:
    # A line is rounded up before its rebate, so price and rebate each have to be as good.
    return (
        rival[0].stage <= ladder[0].stage
        and rival[0].rebate >= ladder[0].rebate
        and all(tier_for(rival, tier.least).pack_price <= tier.pack_price for tier in ladder)
    )
