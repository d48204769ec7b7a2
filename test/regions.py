#!/usr/bin/env python3
"""Runs the built program, $PROGRAM, on generated regions of a real size and on the largest numbers
that it accepts. Each printed report is then checked against its problem, from the text alone.
For islands, whose best plan can be worked out another way, so are the bounds. The other scripts
import the check from here."""
import json
import math
import os
import re
import subprocess
import time
from collections import Counter
from fractions import Fraction
from operator import add, mul

from support.problems import coast, islands, largest_numbers, region
from support.variations import airlifted, donated, roomy, stocked


def island_losses(problem, depot, supply, counts):
    """What an island loses on one supply, for each number of pallets that it could store. `counts`
    says how much each storm counts. The nearest towns are served first."""
    roads = [road for road in problem["roads"] if road["between"][0] == depot["name"]]
    losses = [0] * (depot["space"] + 1)
    for storm, count in zip(problem["scenarios"], counts):
        loss, savings = 0, []
        for road in sorted(roads, key=lambda road: road["cost"]):
            need = storm["needs"][road["between"][1]].get(supply["name"], 0)
            loss += need * supply["shortage_cost"]
            if depot["name"] not in storm["lost_depots"] and road["name"] not in storm["washed_out_roads"]:
                savings += [supply["shortage_cost"] - road["cost"]] * need
        for pallets in range(len(losses)):
            losses[pallets] += count * (loss - sum(savings[:pallets]))
    return losses


def best_cost_of_islands(problem, caution, worst):
    """Only the budget ties the islands together, so this is a knapsack problem, in hundreds."""
    weights = [storm["weight"] for storm in problem["scenarios"]]
    counts = [
        (1 - caution) * weight / sum(weights) + caution * as_worst
        for weight, as_worst in zip(weights, worst_weights(range(len(weights)), weights, worst))
    ]
    scale = math.lcm(*[count.denominator for count in counts])
    counts = [int(count * scale) for count in counts]

    least = [0] * (problem["budget"] // 100 + 1)  # for the islands so far, by the most that's spent
    for depot in problem["depots"]:
        water, food = [island_losses(problem, depot, supply, counts) for supply in problem["supplies"]]
        here = [math.inf] * (3 * depot["space"] + 1)  # by what's spent
        for w in range(depot["space"] + 1):
            for f in range(depot["space"] + 1 - w):
                spent = 2 * w + 3 * f
                here[spent] = min(here[spent], 100 * spent * scale + water[w] + food[f])
        least = [min(map(add, here, least[most::-1])) for most in range(len(least))]
    return in_cents(Fraction(least[-1], scale))


def number(cell):
    return Fraction(cell.replace(",", "").rstrip("%"))


def check_scenario(problem, scenario, stock, rows, summary):
    """Checks a scenario's deliveries and its line in the table of shortages. Returns its loss, and
    what it sends from each slot."""
    roads = {road["name"]: road for road in problem["roads"]}
    shortage_costs = {supply["name"]: supply["shortage_cost"] for supply in problem["supplies"]}
    sent, listed, short, loss = Counter(), Counter(), Counter(), 0
    for town, supply, cell, source in [row for row in rows if row != ["Nothing is needed."]]:
        pallets = number(cell)
        listed[town, supply] += pallets
        if source == "short":
            short[supply] += pallets
            loss += pallets * shortage_costs[supply]
            continue

        if source.startswith("flown from "):
            depot = source.removeprefix("flown from ")
            assert depot not in scenario.get("lost_depots", [])
            sent[depot, supply] += pallets
            loss += pallets * problem["airlift_cost"]
            continue

        place, route = re.fullmatch("from (.*) by (.*)", source).groups()
        sent[place, supply] += pallets
        assert sum(roads[name]["cost"] for name in route.split(", ")) <= problem.get("airlift_cost", math.inf)
        for name in route.split(", "):
            assert place not in scenario.get("lost_depots", [])
            assert name not in scenario.get("washed_out_roads", [])
            ends = roads[name]["between"]
            place = ends[1 - ends.index(place)]
            loss += pallets * roads[name]["cost"]
        assert place == town

    needs = {(town, s): n for town, each in scenario["needs"].items() for s, n in each.items() if n}
    assert dict(listed) == needs
    assert all(pallets <= stock[slot] for slot, pallets in sent.items())
    assert [number(cell) for cell in summary[2:]] == [short[s] for s in shortage_costs] + [loss]
    return loss, sent


def carry_out(problem, lines):
    """Does what the lines say to the stock on hand. Returns the stock, and what the purchases and
    the moves cost."""
    costs = {supply["name"]: supply["cost"] for supply in problem["supplies"]}
    own = {(d["name"], s): d.get("on_hand", {}).get(s, 0) for d in problem["depots"] for s in costs}
    stock, purchases, moves = dict(own), 0, 0
    for line in [line for line in lines if line != "Nothing."]:
        pattern = "(Release|Move|Buy) ([0-9,]+) (.+?)(?: from (.+?))?(?: (?:to|for) (.+))?"
        verb, cell, supply, giver, receiver = re.fullmatch(pattern, line).groups()
        pallets = number(cell)
        if verb != "Buy":
            own[giver, supply] -= pallets
            stock[giver, supply] -= pallets
        if verb != "Release":
            stock[receiver, supply] += pallets
        purchases += pallets * costs[supply] if verb == "Buy" else 0
        moves += pallets * problem["move_cost"] if verb == "Move" else 0
    assert min(own.values()) >= 0
    return stock, purchases, moves


def worst_weights(losses, weights, worst):
    """How much each scenario counts toward the average in the worst share."""
    tail = left = sum(weights) * worst
    counts = [0] * len(losses)
    for i in sorted(range(len(losses)), key=lambda i: -losses[i]):
        counts[i] = Fraction(min(weights[i], left), tail)
        left -= min(weights[i], left)
    return counts


def in_cents(amount):
    return Fraction(math.ceil(amount * 100), 100)


def check(
    problem, options, is_optimal, time_limit="10m", tolerance="0.01", caution="50", worst="10", most_seconds=None
):
    limits = ["--time-limit", time_limit, "--tolerance", tolerance]
    risk = ["--caution", caution, "--worst", worst]
    command = [os.environ["PROGRAM"], "-", "--deliveries", *limits, *risk, *options]
    run = subprocess.run(command, input=json.dumps(problem), capture_output=True, text=True, timeout=most_seconds)
    assert run.returncode == (0 if is_optimal else 1), run.stderr
    headline, *sections = run.stdout.split("\n\n")
    tables = [[re.split("  +", line) for line in s.splitlines()[1:]] for s in sections]
    is_stocked = any(any(depot.get("on_hand", {}).values()) for depot in problem["depots"])
    to_do = [line for line, in tables.pop(1)] if is_stocked else None
    depot_rows, scenario_rows, cost_rows, bound_rows, *delivery_tables = tables

    stock, spent = {}, 0
    for depot, row in zip(problem["depots"], depot_rows[1:-1], strict=True):
        held = [int(cell.replace(",", "")) for cell in row[1:-2]]
        assert row[0] == depot["name"] and min(held) >= 0 and sum(held) <= depot["space"]
        assert [number(cell) for cell in row[-2:]] == [sum(held), depot["space"]]
        for supply, pallets in zip(problem["supplies"], held, strict=True):
            stock[depot["name"], supply["name"]] = pallets
            spent += pallets * supply["cost"]
    if is_stocked:
        carried_out, purchases, moves = carry_out(problem, to_do)
        assert carried_out == stock and [number(row[1]) for row in cost_rows[:2]] == [purchases, moves]
        assert number(cost_rows[-2][1]) <= number(cost_rows[-1][1])  # It's no dearer than changing nothing.
        spent, cost_rows = purchases + moves, cost_rows[2:-1]
    assert spent <= problem["budget"]
    columns = zip(*[map(number, row[1:]) for row in depot_rows[1:-1]])
    assert [number(cell) for cell in depot_rows[-1][1:]] == [sum(column) for column in columns]

    scenarios = problem["scenarios"]
    losses, sent = zip(*[
        check_scenario(problem, scenario, stock, rows, summary)
        for scenario, rows, summary in zip(scenarios, delivery_tables, scenario_rows[1:], strict=True)
    ])

    # A pallet that no scenario sends is idle, so some scenario has to empty each slot.
    assert all(max(each[slot] for each in sent) == pallets for slot, pallets in stock.items())

    weights = [Fraction(str(scenario["weight"])) for scenario in scenarios]
    average = sum(map(mul, losses, weights)) / sum(weights)
    worst_average = sum(map(mul, losses, worst_weights(losses, weights, number(worst) / 100)))
    blend = average + (worst_average - average) * number(caution) / 100
    costs = [spent, average, worst_average, blend, spent + blend]
    assert [number(row[1]) for row in cost_rows] == [in_cents(cost) for cost in costs]

    upper, lower, saving, gap = [number(row[1]) for row in bound_rows]
    assert upper == in_cents(spent + blend) and 0 <= upper - lower == saving
    assert gap * 10_000 == math.ceil(saving / upper * 1_000_000)
    assert headline.startswith("Optimal") == is_optimal == (upper - lower <= upper * number(tolerance) / 100)
    return lower, upper


if __name__ == "__main__":
    check(coast(), [], is_optimal=True)
    check(largest_numbers(), [], is_optimal=True)
    check(region(10, 40, 3, 100, town_size=8), [], is_optimal=True)

    large = region(20, 100, 4, 200, town_size=100)
    early_lower, _ = check(large, ["--rounds", "8"], is_optimal=False)
    _, final_upper = check(large, [], is_optimal=True)
    assert early_lower <= final_upper

    # Leaving out idle pallets has to be quick, however many there are.
    check(roomy(donated(largest_numbers()), 20), [], is_optimal=True)
    for supply_count, town_size in [(2, 100), (5, 10**6)]:
        problem = roomy(donated(region(30, 150, 5, 400, town_size), supply_count), 20)
        check(problem, ["--rounds", "8"], is_optimal=False, most_seconds=20)

    # Planning from the stock on hand has to be quick too, whatever a move costs.
    for move_cost in [None, 0, 10**7]:
        check(stocked(largest_numbers(), move_cost), [], is_optimal=True)
        check(stocked(region(10, 40, 3, 100, town_size=8), move_cost), [], is_optimal=True)
    check(stocked(region(30, 150, 5, 400, town_size=100), 40), [], is_optimal=True, most_seconds=60)
    problem = stocked(roomy(donated(region(30, 150, 5, 400, town_size=10**6), 2), 20), 40)
    check(problem, ["--rounds", "8"], is_optimal=False, caution="100", most_seconds=30)

    # So does planning with flights, whether they're free, rival the roads or only reach cut-off towns.
    for airlift_cost in [0, 5, 10**7]:
        check(airlifted(largest_numbers(), airlift_cost), [], is_optimal=True)
    for airlift_cost in [0, 1000]:
        check(airlifted(region(30, 150, 5, 400, town_size=100), airlift_cost), [], is_optimal=True, most_seconds=60)
    problem = airlifted(stocked(region(30, 150, 5, 400, town_size=100), 40), 60)
    check(problem, [], is_optimal=True, most_seconds=60)

    # This one takes over a minute to solve to the cent, so the real clock has to stop it partway.
    started = time.monotonic()
    timed_lower, _ = check(large, [], is_optimal=False, time_limit="500ms", tolerance="0")
    assert 0.5 <= time.monotonic() - started < 60 and timed_lower <= final_upper

    for seed, (caution, worst) in enumerate([("0", "10"), ("50", "10"), ("100", "33.33"), ("12.34", "0.01")]):
        problem = islands(seed)
        best = best_cost_of_islands(problem, number(caution) / 100, number(worst) / 100)
        settings = {"tolerance": "0", "caution": caution, "worst": worst}
        assert check(problem, [], is_optimal=True, **settings) == (best, best)
        lower, upper = check(problem, ["--rounds", "10"], is_optimal=False, **settings)
        assert 0 < lower <= best <= upper

        # A flight that costs more than any shortage changes nothing.
        assert check(airlifted(problem, 1901), [], is_optimal=True, **settings) == (best, best)
