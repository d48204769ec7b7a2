#!/usr/bin/env python3
"""Like test/time_limit.py, but draws the regions and the limits. Run it with the built program's path
in $PROGRAM."""
import os
import random
import sys

sys.path.insert(0, os.path.join(os.path.dirname(__file__), "../test"))
from support.checks import check
from support.problems import region
from support.variations import airlifted, dear, donated, roomy, stocked

# Whatever the region is like, and whatever the search is doing when its time is up.
for seed in range(16):
    rng = random.Random(seed)
    problem = region(rng.randint(50, 100), 150, rng.randint(12, 24), 30, rng.choice([30, 100, 10**5]), seed)
    if seed % 4 == 1:
        problem = roomy(donated(problem, 3), 20)
    if seed % 4 == 3:
        problem = dear(problem, 10**4)
    if seed % 4 != 2:
        problem = stocked(problem, rng.choice([None, 0, 40]))
    if seed % 3 == 0:
        problem = airlifted(problem, rng.choice([60, 300]))
    seconds = rng.uniform(0, 3)
    risk = rng.choice([{}, {"caution": "100", "worst": "2"}])
    check(problem, is_optimal=False, time_limit=f"{seconds:.3f}s", tolerance="0", most_seconds=seconds + 15, **risk)
