#!/usr/bin/env python3
"""Runs the built program on large and hard jobs, which have to end at the work limit."""
import json
import os
import random
import subprocess


def run(materials, quotes):
    job = json.dumps({"materials": materials, "quotes": quotes})
    command = [os.environ["PROGRAM"], "-", "--work-limit", "1000000"]
    return subprocess.run(command, input=job, capture_output=True, text=True, timeout=180)


def material(name, needs):
    needs = [{"quantity": quantity, "deadline": f"2027-03-{day:02}"} for quantity, day in needs]
    return {"name": name, "unit": "m2", "needs": needs}


def quote(supplier, day, charge, offers):
    date = f"2027-03-{day:02}"
    return {"supplier": supplier, "delivery_date": date, "delivery_charge": charge, "offers": offers}


def offer(name, size, price, discounted):
    return {
        "material": name, "pack": "pack", "size": size, "unit": "m2", "price": price, "per": "m2",
        "discounts": [{"at_least": 100, "price": discounted}],
    }


SIZES = [0.36, 1.44, 46.08]

# 200 materials from 30 suppliers, in 18,000 offers.
rng = random.Random(1)
names = [f"Material {number}" for number in range(200)]
large = run(
    [material(name, [(rng.randint(5, 500), 20)]) for name in names],
    [
        quote(f"Supplier {number}", 1, rng.randint(500, 5000), [
            offer(name, size, rng.randint(2000, 2400) / 100, rng.randint(1700, 2000) / 100)
            for name in names
            for size in SIZES
        ])
        for number in range(30)
    ],
)
assert large.returncode == 0, large.stderr
assert "above the cheapest possible" in large.stdout, large.stdout[-500:]

# One match group of as many materials, where each supplier has one of them a day late.
halves = run(
    [material(name, [(10, 20)]) | {"match_group": "hall"} for name in names],
    [
        quote(f"Supplier {number}", day, 50, [
            offer(name, size, 20, 19) for name in some for size in SIZES
        ])
        for number in range(30)
        for day, some in [(1, names[:-1]), (21, names[-1:])]
    ],
)
assert halves.returncode == 1 and "Purchase order" not in halves.stdout, halves.stderr
assert "  Material 199  2027-03-20  Supplier 0  2027-03-21\n" in halves.stdout, halves.stdout[-500:]

# Identical deliveries with limited stock have a vast number of mixes, a cent of rounding apart.
scarce = [offer("Tile", size, 21.37, 19.99) | {"stock_packs": int(300 / size)} for size in SIZES]
hard = run(
    [material("Tile", [(333, day) for day in range(1, 7)])],
    [quote("Acme", day, 0, scarce) for day in range(1, 7)],
)
assert hard.returncode == 4, hard.stderr or hard.stdout[-500:]
assert "This plan is provisional" in hard.stdout and "Shortages" not in hard.stdout

# Any ten of these twenty truckloads will do, so the search tries a great many sets of them.
trucks = run(
    [material("Turf", [(200, 31)])],
    [quote("Acme", day, 20, [offer("Turf", 1, 5, 5) | {"stock_packs": 20}]) for day in range(1, 21)],
)
assert "Total delivered cost: 1,200.00\n" in trucks.stdout, trucks.stderr or trucks.stdout[-500:]
