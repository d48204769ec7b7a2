#!/usr/bin/env python3
"""Stops the built program, $PROGRAM, in regions that are too large for it to finish. A report has to
come soon after the time limit, and pass the whole check."""
from support.checks import check
from support.problems import region
from support.variations import dear, stocked

check(stocked(region(50, 150, 20, 50, 100), 40), is_optimal=False, time_limit="10s", most_seconds=20)

# These would get a minute by default. The wait after it is what matters.
check(stocked(region(100, 200, 20, 50, 100), 40), is_optimal=False, time_limit="5s", most_seconds=35)
check(stocked(region(100, 200, 20, 50, 100), None), is_optimal=False, time_limit="0s", most_seconds=20)

# Only the very worst storms count here, so the search releases many pallets that are worth keeping.
problem = stocked(dear(region(100, 200, 20, 50, 100, seed=26), 10**5), 0)
check(problem, is_optimal=False, time_limit="4s", tolerance="0", caution="100", worst="2", most_seconds=22)
