#!/usr/bin/env python3
"""Runs the built program, $PROGRAM, on the coast example with more supplies. Every shortage costs the
same multiple of its pallet, so a dollar does about as much good whatever it buys, and a great many
ways to spend the budget are nearly tied. Each needs an optimal plan in seconds."""
import random

from support.checks import expect_optimal
from support.problems import coast
from support.variations import roomy

MOST_ROUNDS = 40_000


def coast_with(more, budget, multiple=10, times=3):
    """Each new supply has a cost, and is needed just like one of the first three."""
    problem = {**roomy(coast(), times), "budget": budget}
    for number, (cost, like) in enumerate(more):
        problem["supplies"].append({"name": f"supply {number}", "cost": cost})
        for scenario in problem["scenarios"]:
            for needs in scenario["needs"].values():
                needs[f"supply {number}"] = needs.get(like, 0)
    for supply in problem["supplies"]:
        supply["shortage_cost"] = multiple * supply["cost"]
    return problem


four_more = [(200, "food"), (400, "food"), (100, "water"), (100, "food")]
for budget in [180_000, 180_049, 150_000, 170_000, 190_000, 200_000]:
    known_cost = 343_626.75 if budget >= 180_000 else None
    expect_optimal(coast_with(four_more, budget), known_cost, rounds=MOST_ROUNDS)

for seed in range(30):
    rng = random.Random(seed)
    costs = rng.choice([range(50, 650, 50), range(80, 500)])
    more = [(rng.choice(costs), rng.choice(["water", "food", "medicine"])) for _ in range(rng.randint(3, 6))]
    problem = coast_with(more, rng.randint(150_000, 230_000), rng.choice([8, 10, 12, 20]), rng.randint(2, 4))
    expect_optimal(problem, rounds=MOST_ROUNDS)
