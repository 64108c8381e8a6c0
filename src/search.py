"""The Python side of search.stet."""
import sys
from decimal import localcontext
from operator import attrgetter

from splitter import money, normalize
from splitter.bundles import Material, make_bundles
from splitter.cover import NO_PURCHASE
from splitter.deals import cheapest_deals
from splitter.split import cheapest_split
from splitter.terms import Prices, Terms
from splitter.work import Work
from stet import OrderTooLarge, Proposal, Proposals

LARGEST_INT = 2**63 - 1


def propose(job, split_limit, supplier_limit):
    # The search for a material's packs recurses twice for each of its offers.
    sys.setrecursionlimit(1000 + 2 * sum(len(quote.offers) for quote in job.quotes))

    terms = [Terms(quote) for quote in job.quotes]
    suppliers = normalize.quotes_by_supplier(job)

    # A search with terms is likelier to run to its limit, so each supplier only gets a share.
    limit_with_terms = supplier_limit // min(len(suppliers) or 1, 4)
    with localcontext(money.CONTEXT):
        demands = normalize.demands(job)
        alone = {}
        for supplier, quotes in suppliers.items():
            offered = [demand.only_from(quotes) for demand in demands]
            if not any(demand.shortfall() for demand in offered):
                work = Work(supplier_limit if _are_flat(terms, quotes) else limit_with_terms)
                bundles = [Material(demand, work) for demand in offered]
                alone[supplier] = _cheapest(bundles, offered, terms, quotes, work)

        work = Work(split_limit)
        bundles = make_bundles(demands, suppliers.values(), work)
        to_beat = min(alone.values(), key=attrgetter("cost"), default=NO_PURCHASE)
        split = _cheapest(bundles, demands, terms, range(len(terms)), work, to_beat)
        return Proposals(
            _proposal(job, split),
            {supplier: _proposal(job, purchase) for supplier, purchase in alone.items()},
        )


def _are_flat(terms, quotes) -> bool:
    return all(terms[quote].is_flat for quote in quotes)


def _cheapest(bundles, demands, terms, quotes, work, to_beat=NO_PURCHASE):
    if _are_flat(terms, quotes):
        return cheapest_split(bundles, [each.deals[0].charge for each in terms], work, to_beat)
    return cheapest_deals(bundles, Prices(demands, terms), work, to_beat)


def _proposal(job, purchase):
    if max([purchase.cost / money.CENT, *purchase.packs.values()]) > LARGEST_INT:
        raise OrderTooLarge()
    choice = [
        [purchase.packs.get((quote_at, offer_at), 0) for offer_at in range(len(quote.offers))]
        for quote_at, quote in enumerate(job.quotes)
    ]
    return Proposal(choice, purchase.floor)
