"""The Python side of search.stet."""
from decimal import localcontext

from splitter import money, normalize
from splitter.bundles import make_bundles
from splitter.split import cheapest_split


def propose(job):
    charges = [quote.delivery_charge for quote in job.quotes]
    with localcontext(money.CONTEXT):
        bundles = make_bundles(normalize.demands(job), normalize.quotes_by_supplier(job).values())
        return _choice(job, cheapest_split(bundles, charges).packs)


def _choice(job, packs):
    return [
        [packs.get((quote_at, offer_at), 0) for offer_at in range(len(quote.offers))]
        for quote_at, quote in enumerate(job.quotes)
    ]
