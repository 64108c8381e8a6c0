"""Settles an order from a single quote, by a table of every sum that its goods could come to.

Near a delivery discount, a vast number of mixes of packs can have the same bound, and a branch and
bound has to try them all. The table's work is known beforehand, however the prices tie.
"""
from bisect import bisect_left
from decimal import Decimal
from math import gcd, inf

from .cover import Purchase
from .money import CENT, line_cost, packs_to_reach
from .normalize import Ladder, Tier
from .rebates import Market

CELLS_PER_STEP = 16
MOST_CELLS = 4_000_000  # Each takes up to 40 bytes.
UNREACHED = -inf


def affordable_table(market: Market, most_goods: Decimal) -> "Table | None":
    """Returns one if there's only one quote to buy from, and enough work is left."""
    if len(market.offered) != 1:
        return None
    table = Table(market, most_goods)
    return table if table.steps <= market.work.left else None


class Table:
    """It has a row for each line, and a cell in that for each sum. A cell holds the most of the
    line's material that just that sum can buy so far, once the earlier materials are covered."""

    def __init__(self, market: Market, most_goods: Decimal):
        [(self.quote, lines)] = market.offered.items()
        self.terms = market.prices.terms[self.quote]
        self.work = market.work
        self.most_goods = most_goods

        # A match group that the supplier may not take has no lines in the market.
        places = {ladder[0].place for ladder in lines}
        offered = [demand.only_from({self.quote}) for demand in market.prices.demands]
        self.materials = [
            (demand.ladders, demand.targets()[-1])
            for demand in offered
            if any(ladder[0].place in places for ladder in demand.ladders)
        ]

        # Every line costs a multiple of the grain, so no cell is needed for a sum in between.
        cents = [tier.pack_price * 100 for ladder in lines for tier in ladder]
        self.grain = CENT * (gcd(*(1 if each % 1 else int(each) for each in cents)) or 1)
        self.width = int(most_goods / self.grain) + 1
        self.steps = self._steps() if self.width * len(lines) <= MOST_CELLS else inf

    def cheapest(self) -> Purchase:
        self.work.spend(self.steps)
        row, rows_before = [0] + [UNREACHED] * (self.width - 1), {}
        for ladders, target in self.materials:
            for ladder in ladders:
                rows_before[ladder[0].place] = row
                row = self._with_line(row, ladder, target)
            row = [0 if amount >= target else UNREACHED for amount in row]

        # The total only falls where the goods earn a lower charge.
        reached = [cell for cell, amount in enumerate(row) if amount != UNREACHED]
        firsts = [bisect_left(reached, deal.at_least / self.grain) for deal in self.terms.deals]
        cells = [reached[at] for at in firsts if at < len(reached)]
        cost, cell = min((self.terms.total(cell * self.grain), cell) for cell in cells)
        return Purchase(cost, cost, self._packs(cell, rows_before), frozenset({self.quote}))

    def _steps(self) -> int:
        passes = 0
        for ladders, target in self.materials:
            for ladder in ladders:
                for tier in ladder:
                    blocks, counts = _in_blocks(tier, self._most(tier, target))
                    passes += 1 + len(blocks) + max(counts.stop - counts.start, 0)
        return passes * (2 + self.width // CELLS_PER_STEP)

    def _most(self, tier: Tier, target: int) -> int:
        """The most packs that fit in a row. Free ones are only wanted as far as the target."""
        if not tier.pack_price:
            return min(tier.most, max(tier.least, -(-target // tier.size)))
        return min(tier.most, packs_to_reach(tier.pack_price, self.most_goods + CENT) - 1)

    def _cells(self, tier: Tier, count: int) -> int:
        return int(line_cost(tier.pack_price, count) / self.grain)

    def _with_line(self, row, ladder: Ladder, target: int):
        after = [UNREACHED] * self.width
        for tier in ladder:
            blocks, counts = _in_blocks(tier, self._most(tier, target))
            before = row
            for block in blocks:
                before = _merged(before, before, self._cells(tier, block), block * tier.size)
            for count in counts:
                after = _merged(after, before, self._cells(tier, count), count * tier.size)
        return after

    def _packs(self, cell: int, rows_before):
        """Works back from a cell in the last row, to packs that come to its sum."""
        packs = {}
        for ladders, target in reversed(self.materials):
            wanted = target
            for ladder in reversed(ladders):
                line, row = ladder[0], rows_before[ladder[0].place]
                count, cell = next(
                    (count, cell - cells)
                    for count, cells in self._choices(ladder, target)
                    if cells <= cell and row[cell - cells] + count * line.size >= wanted
                )
                wanted -= count * line.size
                if count:
                    packs[line.place] = count
        return packs

    def _choices(self, ladder: Ladder, target: int):
        """Yields the most packs that each of a tier's costs buys, with that cost in cells."""
        for tier in ladder:
            count = self._most(tier, target)
            while count >= tier.least:
                cells = self._cells(tier, count)
                yield count, cells
                count = packs_to_reach(tier.pack_price, cells * self.grain) - 1


def _in_blocks(tier: Tier, most: int) -> tuple[list[int], range]:
    """Returns a few blocks and counts. A count and any of the blocks make up each of the tier's.

    A block costs whole cents, so it doesn't change how its line is rounded.
    """
    period = (tier.pack_price * 100).denominator
    blocks = []
    while (block := (most + 1 - tier.least) // 2 // period * period) > 0:
        blocks.append(block)
        most -= block
    return blocks, range(tier.least, most + 1)


def _merged(row, source, cells: int, amount: int):
    """The row, with each cell raised to what this amount adds to `source`, that many cells back."""
    pairs = zip(row[cells:], source)
    return row[:cells] + [old if old >= (new := had + amount) else new for old, had in pairs]
