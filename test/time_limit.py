#!/usr/bin/env python3
"""Stops the built program, $PROGRAM, in regions that are too large for it to finish. A report has to
come soon after the time limit, and pass the whole check."""
import random

from hard_regions import dear
from regions import airlifted, check, donated, region, stocked

check(stocked(region(50, 150, 20, 50, 100), 40), [], is_optimal=False, time_limit="10s", most_seconds=20)

# These would get a minute by default. The wait after it is what matters.
check(stocked(region(100, 200, 20, 50, 100), 40), [], is_optimal=False, time_limit="5s", most_seconds=35)
check(stocked(region(100, 200, 20, 50, 100), None), [], is_optimal=False, time_limit="0s", most_seconds=15)

# Only the very worst storms count here, so the search releases many pallets that are worth keeping.
problem = stocked(dear(region(100, 200, 20, 50, 100, seed=26), 10**5), 0)
check(problem, [], is_optimal=False, time_limit="4s", tolerance="0", caution="100", worst="2", most_seconds=22)

# Whatever the region is like, and whatever the search is doing when its time is up.
for seed in range(8):
    rng = random.Random(seed)
    problem = region(rng.randint(50, 100), 150, rng.randint(12, 24), 30, rng.choice([30, 100, 10**5]), seed)
    if seed % 4 == 1:
        problem = donated(problem, 3)
    if seed % 4 != 2:
        problem = stocked(problem, rng.choice([None, 0, 40]))
    if seed % 3 == 0:
        problem = airlifted(problem, rng.choice([60, 300]))
    seconds = rng.uniform(0, 3)
    check(problem, [], is_optimal=False, time_limit=f"{seconds:.3f}s", tolerance="0", most_seconds=seconds + 15)
