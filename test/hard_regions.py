#!/usr/bin/env python3
"""Runs the built program, $PROGRAM, on regions where most of the stock makes little difference, but
one pallet short makes a great deal. Each needs an optimal plan within the default minute."""
from support.checks import expect_optimal
from support.problems import hard_region, region
from support.variations import airlifted, dear, donated, roomy

# Each cost is that of a plan that was found by a longer run, or with less space.
full_size = region(30, 150, 5, 400, town_size=100)
expect_optimal(airlifted(roomy(donated(full_size), 3), 60), 204_991.19)
expect_optimal(airlifted(roomy(donated(region(20, 100, 4, 100, town_size=100)), 3), 60))
expect_optimal(airlifted(dear(full_size, 10**6), 60), 6_214_938.66)
expect_optimal(airlifted(roomy(donated(full_size), 20), 60), 167_924.59)
expect_optimal(airlifted(roomy(donated(full_size, 3), 20), 300), 2_488_970.41)
expect_optimal(roomy(donated(full_size), 20))

# Rounds show a search that has lost its way, however fast the machine is.
for seed in range(12):
    expect_optimal(hard_region(seed, 20, 100, 4, 100), rounds=60)
