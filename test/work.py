#!/usr/bin/env python3
"""Checks that the work limit bounds all that the search does, for jobs of several shapes.

It counts lines of Python and not seconds, so it gets the same answer on a busy machine.
slow/work.py tries more shapes, at a higher limit.
"""
import itertools
import random
import sys
from decimal import Decimal, localcontext
from pathlib import Path
from types import SimpleNamespace as Record

sys.dont_write_bytecode = True
sys.path.insert(0, str(Path(__file__).resolve().parents[1] / "src"))

from splitter import money, normalize
from splitter.bundles import make_bundles
from splitter.deals import cheapest_deals
from splitter.split import cheapest_split
from splitter.terms import Prices, Terms
from splitter.work import Work

MOST_LINES_PER_STEP = 40
MOST_LINES_PER_PAIR = 70  # For a first plan, and each pair of a material's offers.


def random_job(rng, materials, quotes, deadlines, loads):
    """Each material needs about `loads` of the quotes' stock. Dates are just numbers."""
    needs = [
        Record(quantity=20 * loads // deadlines + 1, deadline=quotes * (at + 1) // deadlines)
        for at in range(deadlines)
    ]

    def offer(name):
        price = Decimal(rng.randint(500, 505)) / 100
        return Record(
            material=name, size=1, unit="m2", price=price, per=None, discounts=[], stock_packs=20
        )

    return Record(
        materials=[
            Record(name=name, unit="m2", needs=needs, waste_percent=0, match_group=name % 2 or None)
            for name in range(materials)
        ],
        quotes=[
            Record(
                supplier=day % 2,
                delivery_date=day,
                delivery_charge=Decimal(rng.randint(20, 22)),
                offers=[offer(name) for name in range(materials)],
            )
            for day in range(quotes)
        ],
    )


def with_terms(job, rng):
    for quote in job.quotes:
        at_least = Decimal(rng.randint(50, 400))
        quote.delivery_discounts = [Record(at_least=at_least, charge=Decimal(0))]
        quote.minimum_order = Decimal(rng.randint(0, 150))
    return job


def random_schedule(rng, deliveries, has_stock, has_discounts):
    """One material, needed on each day, from a price list of three packs that's quoted daily."""
    offers = []
    for size in rng.randint(1, 3), rng.randint(4, 12), rng.randint(30, 60):
        price = Decimal(size * (2200 - 2 * size + rng.randint(0, 9))) / 100
        discounts = [Record(at_least=rng.randint(2, 5), price=price * Decimal("0.95"))]
        offers.append(Record(
            material=0, size=size, unit="m2", price=price, per=None,
            discounts=discounts if has_discounts else [],
            stock_packs=300 // size if has_stock else None,
        ))

    days = range(deliveries)
    needs = [Record(quantity=rng.randint(40, 120), deadline=day) for day in days]
    return Record(
        materials=[Record(name=0, unit="m2", needs=needs, waste_percent=0, match_group=None)],
        quotes=[
            Record(supplier=0, delivery_date=day, delivery_charge=Decimal(45), offers=offers)
            for day in days
        ],
    )


def search_flat(job, _demands, bundles, work):
    cheapest_split(bundles, [quote.delivery_charge for quote in job.quotes], work)


def search_with_terms(job, demands, bundles, work):
    cheapest_deals(bundles, Prices(demands, [Terms(quote) for quote in job.quotes]), work)


def lines_run(search, job, limit, most=float("inf")):
    lines = 0

    def count(_frame, event, _argument):
        nonlocal lines
        lines += event == "line"
        assert lines <= most, f"ran {lines:,} lines, but counted only {limit - work.left:,} steps"
        return count

    work = Work(limit)
    suppliers = normalize.quotes_by_supplier(job).values()
    with localcontext(money.CONTEXT):
        demands = normalize.demands(job)
        bundles = make_bundles(demands, suppliers, work)
        sys.settrace(count)
        search(job, demands, bundles, work)
        sys.settrace(None)
    return lines


def check_limit(limit, shapes):
    """Each shape is a count of materials, of quotes and of deadlines."""
    rng, terms_rng = random.Random(1), random.Random(2)
    for materials, quotes, deadlines in shapes:
        for loads in 3, quotes // 2:
            print(f"{materials=} {quotes=} {deadlines=} {loads=}", flush=True)
            job = with_terms(random_job(rng, materials, quotes, deadlines, loads), terms_rng)

            # A first plan is always finished, so what that takes is allowed on top of the limit.
            for search in search_flat, search_with_terms:
                most = lines_run(search, job, 0) + limit * MOST_LINES_PER_STEP
                lines_run(search, job, limit, most)


def check_many_delivery_discounts(seed):
    """Each of a quote's discounts is a branch of the search, and has to count as work."""
    rng = random.Random(seed)
    job = with_terms(random_job(rng, materials=4, quotes=6, deadlines=1, loads=2), rng)
    for quote in job.quotes:
        quote.delivery_discounts = [
            Record(at_least=Decimal(cents), charge=Decimal(2000 - cents) / 100)
            for cents in range(1, 2000)
        ]
    most = lines_run(search_with_terms, job, 0) + 1000 * MOST_LINES_PER_STEP
    lines_run(search_with_terms, job, 1000, most + 100_000)  # One split may end past the limit.


def check_first_plans(deliveries):
    """A first plan has no limit, so it mustn't grow faster than the square of the schedule."""
    rng = random.Random(3)
    for has_stock, has_discounts in itertools.product([True, False], repeat=2):
        print(f"{deliveries=} {has_stock=} {has_discounts=}", flush=True)
        job = with_terms(random_schedule(rng, deliveries, has_stock, has_discounts), rng)
        for search in search_flat, search_with_terms:
            lines_run(search, job, 0, MOST_LINES_PER_PAIR * (3 * deliveries) ** 2)


if __name__ == "__main__":
    check_first_plans(deliveries=40)
    check_limit(20_000, [(4, 1, 1), *itertools.product([1, 4], [20, 60], [1, 12])])
    check_many_delivery_discounts(seed=1)
