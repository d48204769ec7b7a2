#!/usr/bin/env python3
"""Runs the built program, $PROGRAM, on regions where most of the stock makes little difference, but
one pallet short makes a great deal. Each needs an optimal plan within the default minute."""
import random

from regions import airlifted, check, donated, region, stocked


def roomy(problem, times):
    """Every supply is free, and the depots are this many times as large."""
    for supply in problem["supplies"]:
        supply["cost"] = 0
    for depot in problem["depots"]:
        depot["space"] *= times
    return problem


def dear(problem, shortage_cost):
    """Nobody should go short, and there's the money and the space to see to that."""
    problem["budget"] *= 10
    for supply in problem["supplies"]:
        supply["shortage_cost"] = shortage_cost
    for depot in problem["depots"]:
        depot["space"] *= 3
    return problem


def drawn(seed, *size):
    """A region of one of those kinds, at any price of a flight, and perhaps with stock on hand."""
    rng = random.Random(seed)
    problem = region(*size, town_size=rng.choice([100, 100, 500]), seed=seed)
    if rng.random() < 0.25:
        problem = stocked(problem, rng.choice([None, 0, 40]))
    if seed % 3 == 0:
        problem = roomy(problem, rng.choice([1, 2, 3, 5, 10]))
    elif seed % 3 == 1:
        problem = dear(problem, rng.choice([10**5, 10**6, 10**7]))
    else:
        problem = donated(problem, rng.randint(3, 5))
    airlift_cost = rng.choice([None, 20, 60, 60, 300])
    return problem if airlift_cost is None else airlifted(problem, airlift_cost)


def expect_optimal(problem, known_cost=None):
    lower, _ = check(problem, [], is_optimal=True, time_limit="1m")
    assert known_cost is None or lower <= known_cost


if __name__ == "__main__":
    # Each cost is that of a plan that was found by a longer run, or with less space.
    expect_optimal(airlifted(roomy(region(30, 150, 5, 400, 100), 3), 60), 204_991.19)
    expect_optimal(airlifted(roomy(region(20, 100, 4, 100, 100), 3), 60))
    expect_optimal(airlifted(dear(region(30, 150, 5, 400, 100), 10**6), 60), 6_214_938.66)
    expect_optimal(airlifted(donated(region(30, 150, 5, 400, 100), 5), 60), 167_924.59)
    expect_optimal(airlifted(donated(region(30, 150, 5, 400, 100), 3), 300), 2_488_970.41)
    expect_optimal(donated(region(30, 150, 5, 400, 100), 5))

    # Rounds show a search that has lost its way, however fast the machine is.
    for seed in range(12):
        check(drawn(seed, 20, 100, 4, 100), ["--rounds", "60"], is_optimal=True, time_limit="1m")
