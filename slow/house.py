#!/usr/bin/env python3
"""Runs the built program on test/house.py's house, and then on an estate, in some 50,000 offers."""
import sys
from pathlib import Path

sys.path.insert(0, str(Path(__file__).resolve().parents[1] / "test"))

from house import check_good_plan, check_house

check_house(seconds=60)
check_good_plan(seed=27, materials=200, suppliers=30, seconds=180)
