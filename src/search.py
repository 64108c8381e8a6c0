"""The Python side of search.stet."""
from decimal import localcontext

from splitter import cover, money, normalize


def propose(job):
    packs = {}
    with localcontext(money.CONTEXT):
        for demand in normalize.demands(job):
            packs |= cover.cheapest_packs(demand.ladders, demand.targets())
    return _choice(job, packs)


def _choice(job, packs):
    return [
        [packs.get((quote_at, offer_at), 0) for offer_at in range(len(quote.offers))]
        for quote_at, quote in enumerate(job.quotes)
    ]
