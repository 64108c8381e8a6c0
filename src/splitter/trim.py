"""Takes off the spare packs that don't save money. It always finishes, whatever work is left."""
from .money import ZERO, packs_to_reach
from .normalize import Demand, Ladder
from .terms import Prices, ladder_cost


def trimmed(packs, prices: Prices):
    """Returns packs that cost no more, where taking off any spare ones would raise the total."""
    packs = dict(packs)
    is_changing = True
    while is_changing:  # A line that loses its discount can cost more, which frees another.
        is_changing = False
        for demand in prices.demands:
            for ladder in demand.ladders:
                place = ladder[0].place
                if place in packs and (spare := _spare(demand, ladder, packs)):
                    count = _best_count(ladder, packs[place] - spare, packs, prices)
                    is_changing |= count < packs[place]
                    packs[place] = count
                    if not count:
                        del packs[place]
    return packs


def _spare(demand: Demand, ladder: Ladder, packs) -> int:
    """The most packs that could come off a line without making or enlarging a shortage."""
    arriving = [0] * len(demand.needs)
    for tier, *_ in demand.ladders:
        arriving[tier.stage] += tier.size * packs.get(tier.place, 0)

    line = ladder[0]
    pile, spare = 0, packs[line.place]
    for stage, need in enumerate(demand.needs):
        pile = max(pile + arriving[stage] - need, 0)
        if stage >= line.stage:
            spare = min(spare, pile // line.size)
    return spare


def _best_count(ladder: Ladder, fewest: int, packs, prices: Prices) -> int:
    """The fewest packs that make the line's order cheapest."""
    place, quote = ladder[0].place, ladder[0].quote
    terms = prices.terms[quote]
    others = {each: count for each, count in packs.items() if each[0] == quote and each != place}
    if not others and not fewest:
        return 0

    # The total only falls where the line earns a lower price, or the order a lower charge.
    goods = prices.goods(others).get(quote, ZERO)
    counts = {
        max(fewest, tier.least, packs_to_reach(tier.pack_price, deal.at_least - goods))
        for tier in ladder
        for deal in terms.deals
    }
    return min(
        sorted(count for count in counts if count <= packs[place]),
        key=lambda count: terms.total(goods + ladder_cost(ladder, count)),
    )
