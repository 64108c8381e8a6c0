#!/usr/bin/env python3
"""Runs the built program on long delivery schedules, whose first plan mustn't take minutes."""
from jobs import ending, figure_after, material, offer, quote, run

PACKS = [("tile", 0.36, 8, 300), ("box", 1.44, 31, 80), ("pallet", 46.08, 960, 2)]
SECONDS = 60  # Each takes about ten, but other scripts run beside this one.


def check_schedule(materials, deliveries, days_apart, known_total):
    names = [f"Tile {number}" for number in range(materials)]
    days = [1 + number * days_apart for number in range(deliveries)]
    offers = [
        offer(name, size, price, pack, stock_packs=stock)
        for name in names
        for pack, size, price, stock in PACKS
    ]
    ran = run(
        [material(name, [(50 + at, day) for day in days]) for at, name in enumerate(names)],
        [quote("Ashby", day, 45, offers, minimum_order=100) for day in days],
        SECONDS,
        work_limit=0,
    )
    assert ran.returncode in (0, 4), ending(ran)  # It may be provisional.
    assert figure_after("Total delivered cost:", ran) <= known_total * 1.01, ending(ran)


check_schedule(materials=1, deliveries=250, days_apart=1, known_total=266_552)
check_schedule(materials=30, deliveries=52, days_apart=7, known_total=2_098_905)
