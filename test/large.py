#!/usr/bin/env python3
"""Runs the built program on large and hard jobs, which have to end at the work limit."""
import random

from jobs import ending, material, offer, quote, run

NAMES = [f"Material {number}" for number in range(200)]
SIZES = [0.36, 1.44, 46.08]


def run_limited(materials, quotes):
    return run(materials, quotes, seconds=180, work_limit=1_000_000)


def by_the_meter(name, size, price, discounted, **more):
    discounts = [dict(at_least=100, price=discounted)]
    return offer(name, size, price, per="m2", discounts=discounts, **more)


def check_many_offers():
    """200 materials from 30 suppliers, in 18,000 offers."""
    rng = random.Random(1)
    materials = [material(name, [(rng.randint(5, 500), 20)]) for name in NAMES]
    ran = run_limited(materials, [
        quote(f"Supplier {number}", 1, rng.randint(500, 5000), [
            by_the_meter(name, size, rng.randint(2000, 2400) / 100, rng.randint(1700, 2000) / 100)
            for name in NAMES
            for size in SIZES
        ])
        for number in range(30)
    ])
    assert ran.returncode == 0, ending(ran)
    assert "above the cheapest possible" in ran.stdout, ending(ran)


def check_large_group_that_nobody_may_take():
    """One match group of 200 materials, where each supplier has one of them a day late."""
    materials = [material(name, [(10, 20)], match_group="hall") for name in NAMES]
    ran = run_limited(materials, [
        quote(f"Supplier {number}", day, 50, [
            by_the_meter(name, size, 20, 19) for name in some for size in SIZES
        ])
        for number in range(30)
        for day, some in [(1, NAMES[:-1]), (21, NAMES[-1:])]
    ])
    assert ran.returncode == 1 and "Purchase order" not in ran.stdout, ending(ran)
    assert "  Material 199  2027-03-20  Supplier 0  2027-03-21\n" in ran.stdout, ending(ran)


def check_many_mixes_of_packs():
    """Identical deliveries with limited stock have a vast number of mixes, a cent apart."""
    scarce = [
        by_the_meter("Tile", size, 21.37, 19.99, stock_packs=int(300 / size)) for size in SIZES
    ]
    ran = run_limited(
        [material("Tile", [(333, day) for day in range(1, 7)])],
        [quote("Acme", day, 0, scarce) for day in range(1, 7)],
    )
    assert ran.returncode == 4, ending(ran)
    assert "This plan is provisional" in ran.stdout and "Shortages" not in ran.stdout, ending(ran)


def check_many_sets_of_deliveries():
    """Any ten of these twenty truckloads will do, so the search tries a great many sets of them."""
    truckload = by_the_meter("Turf", 1, 5, 5, stock_packs=20)
    ran = run_limited(
        [material("Turf", [(200, 31)])],
        [quote("Acme", day, 20, [truckload]) for day in range(1, 21)],
    )
    assert "Total delivered cost: 1,200.00\n" in ran.stdout, ending(ran)


check_many_offers()
check_large_group_that_nobody_may_take()
check_many_mixes_of_packs()
check_many_sets_of_deliveries()
