#!/usr/bin/env python3
"""Runs the built program on test/house.py's house, and then on an estate, in some 48,000 offers."""
import runpy
from pathlib import Path

house = runpy.run_path(Path(__file__).resolve().parents[1] / "test/house.py")
house["check_house"](seconds=60)
house["plan"](materials=200, suppliers=30, seconds=180)
