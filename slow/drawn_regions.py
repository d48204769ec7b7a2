#!/usr/bin/env python3
"""Like test/hard_regions.py, but draws regions of the full size, so it takes several minutes. Run it
with the built program's path in $PROGRAM."""
import os
import sys

sys.path.insert(0, os.path.join(os.path.dirname(__file__), "../test"))
from support.checks import expect_optimal
from support.problems import hard_region

for seed in range(24):
    expect_optimal(hard_region(seed, 30, 150, 5, 400))
