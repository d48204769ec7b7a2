#!/usr/bin/env python3
"""Runs the built program, $PROGRAM, on generated regions of a real size and on the largest numbers
that it accepts. Each printed report is then checked against its problem, from the text alone.
For islands, whose best plan can be worked out another way, so are the bounds."""
import time

from support.checks import check
from support.island_model import best_cost_of_islands
from support.problems import coast, islands, largest_numbers, region
from support.program import number
from support.variations import airlifted, donated, roomy, stocked

check(coast(), is_optimal=True)
check(largest_numbers(), is_optimal=True)
check(region(10, 40, 3, 100, town_size=8), is_optimal=True)

large = region(20, 100, 4, 200, town_size=100)
early_lower, _ = check(large, is_optimal=False, rounds=8)
_, final_upper = check(large, is_optimal=True)
assert early_lower <= final_upper

# Leaving out idle pallets has to be quick, however many there are.
check(roomy(donated(largest_numbers()), 20), is_optimal=True)
for supply_count, town_size in [(2, 100), (5, 10**6)]:
    problem = roomy(donated(region(30, 150, 5, 400, town_size), supply_count), 20)
    check(problem, is_optimal=False, rounds=8, most_seconds=20)

# Planning from the stock on hand has to be quick too, whatever a move costs.
for move_cost in [None, 0, 10**7]:
    check(stocked(largest_numbers(), move_cost), is_optimal=True)
    check(stocked(region(10, 40, 3, 100, town_size=8), move_cost), is_optimal=True)
check(stocked(region(30, 150, 5, 400, town_size=100), 40), is_optimal=True, most_seconds=60)
problem = stocked(roomy(donated(region(30, 150, 5, 400, town_size=10**6), 2), 20), 40)
check(problem, is_optimal=False, rounds=8, caution="100", most_seconds=30)

# So does planning with flights, whether they're free, rival the roads or only reach cut-off towns.
for airlift_cost in [0, 5, 10**7]:
    check(airlifted(largest_numbers(), airlift_cost), is_optimal=True)
for airlift_cost in [0, 1000]:
    check(airlifted(region(30, 150, 5, 400, town_size=100), airlift_cost), is_optimal=True, most_seconds=60)
problem = airlifted(stocked(region(30, 150, 5, 400, town_size=100), 40), 60)
check(problem, is_optimal=True, most_seconds=60)

# This one takes over a minute to solve to the cent, so the real clock has to stop it partway.
started = time.monotonic()
timed_lower, _ = check(large, is_optimal=False, time_limit="500ms", tolerance="0")
assert 0.5 <= time.monotonic() - started < 60 and timed_lower <= final_upper

for seed, (caution, worst) in enumerate([("0", "10"), ("50", "10"), ("100", "33.33"), ("12.34", "0.01")]):
    problem = islands(seed)
    best = best_cost_of_islands(problem, number(caution) / 100, number(worst) / 100)
    settings = {"tolerance": "0", "caution": caution, "worst": worst}
    assert check(problem, is_optimal=True, **settings) == (best, best)
    lower, upper = check(problem, is_optimal=False, rounds=10, **settings)
    assert 0 < lower <= best <= upper

    # A flight that costs more than any shortage changes nothing.
    assert check(airlifted(problem, 1901), is_optimal=True, **settings) == (best, best)
