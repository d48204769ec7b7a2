#!/usr/bin/env python3
"""Stops the built program, $PROGRAM, in regions that are too large for it to finish. A report has to
come soon after the time limit, and pass the whole check."""
from regions import check, region, stocked

check(stocked(region(50, 150, 20, 50, 100), 40), [], is_optimal=False, time_limit="10s", most_seconds=20)

# These would get a minute by default. The wait after it is what matters.
check(stocked(region(100, 200, 20, 50, 100), 40), [], is_optimal=False, time_limit="5s", most_seconds=35)
check(stocked(region(100, 200, 20, 50, 100), None), [], is_optimal=False, time_limit="0s", most_seconds=15)
