"""Builds jobs, and runs the built program on them, for the scripts here and in slow/.

Everything is in square meters. Day 1 is 2027-03-01.
"""
import json
import os
import re
import subprocess
from datetime import date, timedelta


def _date(day):
    return str(date(2027, 3, 1) + timedelta(day - 1))


def material(name, needs, **more):
    """Each need is a quantity and a day."""
    needs = [dict(quantity=quantity, deadline=_date(day)) for quantity, day in needs]
    return dict(name=name, unit="m2", needs=needs, **more)


def offer(name, size, price, pack="pack", **more):
    return dict(material=name, pack=pack, size=size, unit="m2", price=price, **more)


def quote(supplier, day, charge, offers, **terms):
    return dict(
        supplier=supplier, delivery_date=_date(day), delivery_charge=charge, offers=offers, **terms
    )


def run(materials, quotes, seconds, work_limit=None):
    options = [] if work_limit is None else ["--work-limit", str(work_limit)]
    job = json.dumps(dict(materials=materials, quotes=quotes))
    command = [os.environ["PROGRAM"], *options, "-"]
    return subprocess.run(command, input=job, capture_output=True, text=True, timeout=seconds)


def ending(ran):
    """What to show when a check fails."""
    return ran.stderr or ran.stdout[-1000:]


def figure_after(words, ran):
    found = re.search(re.escape(words) + r" ([\d,]+\.\d\d)", ran.stdout)
    assert found, ending(ran)
    return float(found[1].replace(",", ""))
