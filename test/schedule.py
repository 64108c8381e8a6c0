#!/usr/bin/env python3
"""Runs the built program on long delivery schedules, whose first plan mustn't take minutes."""
import json
import os
import re
import subprocess
from datetime import date, timedelta

PACKS = [("tile", 0.36, 8, 300), ("box", 1.44, 31, 80), ("pallet", 46.08, 960, 2)]
SECONDS = 60  # Each takes about ten, but other scripts run beside this one.


def job(materials, deliveries, days_apart):
    names = [f"Tile {number}" for number in range(materials)]
    days = [str(date(2027, 3, 1) + timedelta(number * days_apart)) for number in range(deliveries)]
    offers = [
        dict(material=name, pack=pack, size=size, unit="m2", price=price, stock_packs=stock)
        for name in names
        for pack, size, price, stock in PACKS
    ]
    quote = dict(supplier="Ashby", delivery_charge=45, minimum_order=100, offers=offers)
    return dict(
        materials=[
            dict(name=name, unit="m2", needs=[dict(quantity=50 + at, deadline=day) for day in days])
            for at, name in enumerate(names)
        ],
        quotes=[quote | dict(delivery_date=day) for day in days],
    )


def check(entered, known_total):
    command = [os.environ["PROGRAM"], "--work-limit", "0", "-"]
    ran = subprocess.run(
        command, input=json.dumps(entered), capture_output=True, text=True, timeout=SECONDS
    )
    assert ran.returncode in (0, 4), ran.stderr or ran.stdout[-500:]  # It may be provisional.
    total = re.search(r"Total delivered cost: ([\d,.]+)\n", ran.stdout)[1]
    assert float(total.replace(",", "")) <= known_total * 1.01, total


check(job(materials=1, deliveries=250, days_apart=1), 266_552)
check(job(materials=30, deliveries=52, days_apart=7), 2_098_905)
