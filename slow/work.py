#!/usr/bin/env python3
"""Checks that the work limit bounds the search, for more and larger jobs than test/work.py does."""
import itertools
import sys
from pathlib import Path

sys.path.insert(0, str(Path(__file__).resolve().parents[1] / "test"))

from work import check_limit, check_many_delivery_discounts

check_limit(150_000, itertools.product([1, 4], [20, 150], [1, 12]))
check_many_delivery_discounts(seed=2)
