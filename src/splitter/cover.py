"""Finds the cheapest whole packs for one material, leaving delivery charges aside.

This is a branch and bound, which chooses a tier for each offer, and then a count in each tier.
"""
import heapq
from bisect import insort
from collections import deque
from dataclasses import dataclass, replace
from decimal import Decimal
from functools import partial
from itertools import accumulate
from math import gcd
from operator import attrgetter, sub

from .money import CENT, IMPOSSIBLE, REBATE_STEP, ZERO, line_cost, round_up
from .normalize import Ladder, Tier
from .work import Work


@dataclass(frozen=True)
class Purchase:
    cost: Decimal  # IMPOSSIBLE if the targets can't be met.
    floor: Decimal  # No purchase costs less. It's below the cost only if the work ran out.
    packs: dict[tuple[int, int], int]  # By the offer's place.
    quotes: frozenset[int]

    def is_settled(self) -> bool:
        return self.floor == self.cost


NO_PURCHASE = Purchase(IMPOSSIBLE, IMPOSSIBLE, {}, frozenset())


def cheapest_packs(ladders: list[Ladder], targets: tuple[int, ...], work: Work) -> Purchase:
    """Meets the targets whenever they can be met, even with no work left."""
    work.spend(2 * len(ladders))
    ladders = sorted(ladders, key=lambda ladder: ladder[-1].rate)
    best_prices = [replace(ladder[-1], least=ladder[0].least) for ladder in ladders]
    if _Relaxation(best_prices, work).cost(targets) == IMPOSSIBLE:
        return NO_PURCHASE

    grain = CENT * REBATE_STEP if any(tier.rebate for tier in best_prices) else CENT
    divisor = gcd(*(tier.size for tier in best_prices)) or 1
    search = _TierSearch(_to_multiples(targets, divisor), grain, work)
    search.choose_tiers(ladders, best_prices, 0)
    floor = round_up(min(search.cost, search.lowest_untried), grain)
    return Purchase(search.cost, floor, search.packs, frozenset(quote for quote, _ in search.packs))


class _Relaxation:
    """What some tiers would cost if packs could be divided. Whole packs never cost less."""

    def __init__(self, tiers: list[Tier], work: Work):
        work.spend(1 + len(tiers) // 16)
        self.work = work
        self.tiers = sorted(tiers, key=attrgetter("rate"))
        self.forced = [tier for tier in tiers if tier.least]

    def solve(self, targets):
        """Returns the cost, and the amount that each tier supplies beyond its least."""
        cost, extras, bought, depth = ZERO, {}, 0, 0
        if self.forced:
            arriving = [0] * len(targets)
            for tier in self.forced:
                cost += tier.rate * (tier.least * tier.size)
                arriving[tier.stage] += tier.least * tier.size
            targets = list(map(sub, targets, accumulate(arriving)))

        # A tier's rank leaves this queue once it's used up, or to wait for its stage. So a long
        # schedule doesn't go through all of the tiers for each deadline.
        ranks, waiting = deque(range(len(self.tiers))), {}

        # What meets one deadline meets the later ones, so each in turn can take the cheapest.
        for stage, target in enumerate(targets):
            for rank in waiting.get(stage, ()):
                insort(ranks, rank)
            if bought >= target:
                continue
            while ranks:
                tier = self.tiers[ranks[0]]
                if tier.stage > stage:
                    waiting.setdefault(tier.stage, []).append(ranks.popleft())
                    continue
                taken = extras.get(tier, 0)
                left = (tier.most - tier.least) * tier.size - taken
                if bought + left >= target:
                    extras[tier] = taken + target - bought
                    cost += tier.rate * (target - bought)
                    bought, depth = target, depth + ranks[0] + 1
                    break
                extras[tier] = taken + left
                cost += tier.rate * left
                bought += left
                ranks.popleft()
            else:
                cost, depth = IMPOSSIBLE, depth + len(self.tiers)
                break

        # The steps go by how far down the tiers each deadline reached. Counting fewer would move
        # where a work limit falls, and so change plans.
        self.work.spend(len(targets) + len(self.forced) + depth // 4)
        return cost, extras

    def cost(self, targets):
        return self.solve(targets)[0]


class _TierSearch:
    """The search for each offer's tier. It keeps the cheapest packs found under any of them."""

    def __init__(self, targets, grain, work):
        self.targets = targets
        self.grain = grain  # Every purchase's cost is a multiple of this.
        self.work = work
        self.work_to_leave = max(work.left - work.material_limit, 0)
        self.lowest_untried = IMPOSSIBLE
        self.cost = IMPOSSIBLE
        self.packs = {}

    def enters(self, bound) -> bool:
        """Decides whether to enter a branch, and notes one that's skipped for lack of work."""
        if bound == IMPOSSIBLE or bound > self.cost - self.grain:
            return False
        if self.work.left <= self.work_to_leave and self.cost < IMPOSSIBLE:
            self.lowest_untried = min(self.lowest_untried, bound)
            return False
        return True

    def choose_tiers(self, ladders, tiers, at):
        """From `at` onward, `tiers` gives each offer its best price at any count."""
        while at < len(ladders) and len(ladders[at]) == 1:
            at += 1
        if at == len(ladders):
            self.choose_counts(tiers)
            return

        branches = [[*tiers[:at], tier, *tiers[at + 1:]] for tier in ladders[at]]
        bounds = [_Relaxation(branch, self.work).cost(self.targets) for branch in branches]
        for bound, branch in sorted(zip(bounds, branches), key=lambda pair: pair[0]):
            if self.enters(bound):
                self.choose_tiers(ladders, branch, at + 1)

    def choose_counts(self, tiers):
        tiers = sorted(tiers, key=lambda tier: (-tier.size, tier.rate))
        if self.cost == IMPOSSIBLE:
            _PackSearch(self, tiers, is_greedy=True).choose(0, self.targets, ZERO)
        if narrowed := self.narrowed(tiers):
            _PackSearch(self, narrowed).choose(0, self.targets, ZERO)

    def narrowed(self, tiers):
        """Keeps just the counts that could beat the best so far, and puts the fewest first.

        Offers that tie on price keep the most, so they're left to the end. There the common divisor
        of their sizes gives a tight bound, and saves trying every mix of them.
        """
        _, extras = _Relaxation(tiers, self.work).solve(self.targets)
        narrowed = []
        for at, tier in enumerate(tiers):
            others = _Relaxation(tiers[:at] + tiers[at + 1:], self.work)
            bound = partial(_bound, tier, others=others, targets=self.targets)
            fewer, more = _count_ranges(tier, self.targets, extras)
            least = more.start - _how_many_within(fewer, bound, self.cost - self.grain)
            most = fewer.start + _how_many_within(more, bound, self.cost - self.grain)
            if most < least:
                return []
            if most:
                narrowed.append(replace(tier, least=least, most=most))
        return sorted(narrowed, key=lambda tier: tier.most - tier.least)


class _PackSearch:
    """The search for pack counts, once each offer has its tier."""

    def __init__(self, search: _TierSearch, tiers: list[Tier], is_greedy: bool = False):
        self.search = search
        self.tiers = tiers
        self.is_greedy = is_greedy
        self.later = [_Relaxation(tiers[at:], search.work) for at in range(len(tiers) + 1)]
        sizes = [tier.size for tier in self.tiers]
        self.divisors = [gcd(*sizes[at:]) for at in range(len(sizes))]
        self.counts = [0] * len(tiers)
        self.least_spent = {}

    def choose(self, at, targets, spent):
        search = self.search
        if at == len(self.tiers):
            if spent < search.cost:
                search.cost = spent
                search.packs = {tier.place: n for tier, n in zip(self.tiers, self.counts) if n}
            return

        targets = _to_multiples(targets, self.divisors[at])
        if spent >= self.least_spent.get((at, targets), IMPOSSIBLE):
            return
        self.least_spent[at, targets] = spent

        tier = self.tiers[at]
        for bound, count in self.counts_by_bound(at, targets):
            if not search.enters(spent + bound):
                break
            self.counts[at] = count
            cost = line_cost(tier.pack_price, count)
            if tier.rebate:
                cost -= cost * tier.rebate
            self.choose(at + 1, _after(targets, tier, count), spent + cost)
            if self.is_greedy:
                break

    def counts_by_bound(self, at, targets):
        """Yields a tier's counts, each after a bound on the remaining cost, lowest bound first."""
        tier, others = self.tiers[at], self.later[at + 1]
        _, extras = self.later[at].solve(targets)
        return heapq.merge(*(
            ((_bound(tier, count, others, targets), count) for count in counts)
            for counts in _count_ranges(tier, targets, extras)
        ))


def _count_ranges(tier, targets, extras):
    """A tier's counts, leading away from the relaxation's own in each direction.

    The bound is convex in the count, so it never falls along either range.
    """
    middle = tier.least + extras.get(tier, 0) // tier.size
    return range(middle, tier.least - 1, -1), range(middle + 1, _most_useful(tier, targets) + 1)


def _how_many_within(counts: range, bound, limit) -> int:
    """This is bisect_right, which itself overflows on a range of 2**63 counts or more."""
    low, high = 0, max((counts.stop - counts.start) // counts.step, 0)
    while low < high:
        middle = (low + high) // 2
        if bound(counts[middle]) <= limit:
            low = middle + 1
        else:
            high = middle
    return low


def _bound(tier, count, others: _Relaxation, targets):
    return tier.rate * (count * tier.size) + others.cost(_after(targets, tier, count))


def _most_useful(tier, targets) -> int:
    enough = -(-max(targets[tier.stage:]) // tier.size)
    return min(tier.most, max(tier.least, enough))


def _after(targets, tier, count):
    """What remains of the targets once these packs are bought."""
    if not count:
        return targets
    amount = count * tier.size
    return (*targets[:tier.stage], *[max(target - amount, 0) for target in targets[tier.stage:]])


def _to_multiples(targets, divisor):
    """Raises each target to a multiple of the divisor, since the packs can't come to less."""
    return tuple([target + -target % divisor for target in targets])
