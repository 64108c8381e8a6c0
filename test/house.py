#!/usr/bin/env python3
"""Runs the built program on a house: 30 materials, and 5 suppliers who quote 4 deliveries each, all
with terms. At the default work limit, it has to get a good plan. slow/house.py also times it."""
import json
import os
import random
import re
import subprocess

DAYS = [1, 8, 15, 22]
PACK_SIZES = [[1, 5], [1.44, 14.4], [2.5], [0.36, 1.44, 46.08]]
rng = random.Random(1)


def material(number):
    needs = [
        {"quantity": rng.randint(5, 25), "deadline": f"2027-03-{day + 3:02}"}
        for day in rng.sample(DAYS, rng.randint(1, 2))
    ]
    group = {"match_group": f"Room {number // 2}"} if number < 6 else {}
    return {"name": f"Material {number}", "unit": "m2", "needs": needs} | group


def offer(number, size, rate):
    price = round(size * rate * rng.uniform(0.85, 1.15), 2)
    return {
        "material": f"Material {number}", "pack": "pack", "size": size, "unit": "m2",
        "price": price,
        "discounts": [{"at_least": rng.randint(10, 50), "price": round(price * 0.9, 2)}],
    }


def quote(supplier, day, catalog):
    charge, free_from = rng.choice([30, 45, 60, 90]), rng.choice([500, 750, 1000, 1500])
    return {
        "supplier": f"Supplier {supplier}",
        "delivery_date": f"2027-03-{day:02}",
        "delivery_charge": charge,
        "delivery_discounts": [
            {"at_least": free_from, "charge": 0}, {"at_least": free_from / 2, "charge": charge / 2},
        ],
        "minimum_order": rng.choice([100, 150, 250]),
        "offers": [
            offer(number, size, rate)
            for number, (rate, sizes) in enumerate(catalog)
            for size in sizes
        ],
    }


def figure(pattern, report):
    found = re.search(pattern + r" ([\d,]+\.\d\d)", report)
    return float(found[1].replace(",", "")) if found else 0


def plan(materials, suppliers, seconds):
    catalog = [(rng.uniform(1, 15), rng.choice(PACK_SIZES)) for _ in range(materials)]
    job = json.dumps({
        "materials": [material(number) for number in range(materials)],
        "quotes": [quote(supplier, day, catalog) for supplier in range(suppliers) for day in DAYS],
    })
    command = [os.environ["PROGRAM"], "-"]
    ran = subprocess.run(command, input=job, capture_output=True, text=True, timeout=seconds)
    assert ran.returncode == 0, ran.stderr or ran.stdout[-500:]

    total, gap = figure("Total delivered cost:", ran.stdout), figure("This is at most", ran.stdout)
    assert gap < total * 0.02, ran.stdout[-500:]
    return ran.stdout


def check_house(seconds):
    house = plan(materials=30, suppliers=5, seconds=seconds)
    assert "its best could be as low as" not in house, house[-1000:]


if __name__ == "__main__":
    check_house(seconds=120)  # It takes about 20, but other scripts run beside it.
