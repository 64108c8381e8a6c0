#!/usr/bin/env python3
"""Checks that the work limit bounds the search, for more and larger jobs than test/work.py does."""
import itertools
import runpy
from pathlib import Path

check_limit = runpy.run_path(Path(__file__).resolve().parents[1] / "test/work.py")["check_limit"]
check_limit(150_000, itertools.product([1, 4], [20, 150], [1, 12]))
