#!/usr/bin/env python3
"""Runs the built program on a house: 30 materials, and 5 suppliers who quote 4 deliveries each, all
with terms. At the default work limit, it has to get a good plan. slow/house.py also times it."""
import random

from jobs import ending, figure_after, material, offer, quote, run

DAYS = [1, 8, 15, 22]
PACK_SIZES = [[1, 5], [1.44, 14.4], [2.5], [0.36, 1.44, 46.08]]


def random_material(rng, number):
    needs = [(rng.randint(5, 25), day + 3) for day in rng.sample(DAYS, rng.randint(1, 2))]
    group = dict(match_group=f"Room {number // 2}") if number < 6 else {}
    return material(f"Material {number}", needs, **group)


def random_offer(rng, number, size, rate):
    price = round(size * rate * rng.uniform(0.85, 1.15), 2)
    discount = dict(at_least=rng.randint(10, 50), price=round(price * 0.9, 2))
    return offer(f"Material {number}", size, price, discounts=[discount])


def random_quote(rng, supplier, day, catalog):
    charge, free_from = rng.choice([30, 45, 60, 90]), rng.choice([500, 750, 1000, 1500])
    discounts = [
        dict(at_least=free_from, charge=0), dict(at_least=free_from / 2, charge=charge / 2),
    ]
    minimum = rng.choice([100, 150, 250])
    offers = [
        random_offer(rng, number, size, rate)
        for number, (rate, sizes) in enumerate(catalog)
        for size in sizes
    ]
    return quote(
        f"Supplier {supplier}", day, charge, offers,
        delivery_discounts=discounts, minimum_order=minimum,
    )


def check_good_plan(seed, materials, suppliers, seconds):
    rng = random.Random(seed)
    catalog = [(rng.uniform(1, 15), rng.choice(PACK_SIZES)) for _ in range(materials)]
    ran = run(
        [random_material(rng, number) for number in range(materials)],
        [random_quote(rng, number, day, catalog) for number in range(suppliers) for day in DAYS],
        seconds,
    )
    assert ran.returncode == 0, ending(ran)
    if "This is the cheapest possible." not in ran.stdout:
        total = figure_after("Total delivered cost:", ran)
        assert figure_after("This is at most", ran) < total * 0.02, ending(ran)
    return ran


def check_house(seconds):
    ran = check_good_plan(seed=1, materials=30, suppliers=5, seconds=seconds)
    assert "its best could be as low as" not in ran.stdout, ending(ran)


if __name__ == "__main__":
    check_house(seconds=120)  # It takes about 20, but other scripts run beside it.
