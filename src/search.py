"""The Python side of search.stet."""
from decimal import localcontext

from splitter import money, normalize
from splitter.bundles import make_bundles
from splitter.split import cheapest_split
from splitter.work import Work
from stet import Proposal


def propose(job, work_limit):
    charges = [quote.delivery_charge for quote in job.quotes]
    suppliers = normalize.quotes_by_supplier(job).values()
    # One hard material mustn't use up the work that the others need.
    work = Work(work_limit, material_limit=work_limit // 10)
    with localcontext(money.CONTEXT):
        bundles = make_bundles(normalize.demands(job), suppliers, work)
        split = cheapest_split(bundles, charges, work)
    return Proposal(_choice(job, split.packs), split.floor)


def _choice(job, packs):
    return [
        [packs.get((quote_at, offer_at), 0) for offer_at in range(len(quote.offers))]
        for quote_at, quote in enumerate(job.quotes)
    ]
