"""Makes problems, each in the form of the program's JSON file."""
import json
import math
import random
from collections import Counter
from pathlib import Path

from .variations import airlifted, dear, donated, roomy, stocked


def coast():
    return json.loads((Path(__file__).parent / "../../examples/coast.json").read_text())


def region(depot_count, town_count, supply_count, scenario_count, town_size, seed=1):
    """Scatters places over a square. Each storm does the most harm near its eye."""
    rng = random.Random(seed)
    depots = [f"Depot {i}" for i in range(depot_count)]
    towns = [f"Town {i}" for i in range(town_count)]
    at = {place: (rng.random(), rng.random()) for place in depots + towns}
    pairs = {
        tuple(sorted((a, b)))
        for a in at
        for b in sorted(at, key=lambda b: math.dist(at[a], at[b]))[1:5]
    }
    roads = [
        {"name": f"Road {i}", "between": [a, b], "cost": round(200 * math.dist(at[a], at[b]))}
        for i, (a, b) in enumerate(sorted(pairs))
    ]
    costs = [rng.randint(100, 900) for _ in range(supply_count)]
    supplies = [
        {"name": f"supply {i}", "cost": cost, "shortage_cost": cost * rng.randint(4, 12)}
        for i, cost in enumerate(costs)
    ]

    def storm(number):
        eye, radius = (rng.random(), rng.random()), rng.uniform(0.15, 0.5)
        harm = {place: max(0, 1 - math.dist(eye, at[place]) / radius) for place in at}
        return {
            "name": f"Storm {number}",
            "weight": rng.randint(1, 20),
            "needs": {
                town: {s["name"]: int(town_size * harm[town] * rng.random()) for s in supplies}
                for town in towns
                if harm[town] > 0
            },
            "washed_out_roads": [r["name"] for r in roads if rng.random() < harm[r["between"][0]] / 2],
            "lost_depots": [depot for depot in depots if rng.random() < harm[depot] * 0.7],
        }

    scenarios = [storm(number) for number in range(scenario_count)]
    peak = max(sum(sum(needs.values()) for needs in s["needs"].values()) for s in scenarios)
    return {
        "budget": int(0.6 * peak * sum(costs) / supply_count),
        "supplies": supplies,
        "depots": [{"name": d, "space": int(rng.uniform(0.5, 2.5) * peak / depot_count)} for d in depots],
        "towns": towns,
        "roads": roads,
        "scenarios": scenarios,
    }


def hard_region(seed, *size):
    """A region with donated supplies or dear shortages, at any price of a flight, and perhaps with
    stock on hand."""
    rng = random.Random(seed)
    problem = region(*size, town_size=rng.choice([100, 100, 500]), seed=seed)
    if rng.random() < 0.25:
        problem = stocked(problem, rng.choice([None, 0, 40]))
    if seed % 3 == 0:
        problem = roomy(donated(problem), rng.choice([1, 2, 3, 5, 10]))
    elif seed % 3 == 1:
        problem = dear(problem, rng.choice([10**5, 10**6, 10**7]))
    else:
        problem = roomy(donated(problem, rng.randint(3, 5)), 20)
    return airlifted(problem, rng.choice([None, 20, 60, 60, 300]))


def largest_numbers():
    """Every number is at its limit, and each scenario could lose the most that's allowed."""
    return {
        "budget": 10**12,
        "supplies": [
            {"name": "water", "cost": 1, "shortage_cost": 1000},
            {"name": "serum", "cost": 10**6, "shortage_cost": 10**7},
        ],
        "depots": [{"name": name, "space": 10**9} for name in ["East", "West"]],
        "towns": ["City"],
        "roads": [
            {"name": "East Road", "between": ["East", "City"], "cost": 3},
            {"name": "West Road", "between": ["West", "City"], "cost": 7},
            {"name": "Air Bridge", "between": ["West", "East"], "cost": 10**7},
        ],
        "scenarios": [
            {"name": "Drought", "weight": 10**9 - 1, "needs": {"City": {"water": 10**9}}},
            {"name": "Plague", "weight": 1, "needs": {"City": {"serum": 10**5}}, "lost_depots": ["East"]},
        ],
    }


def islands(seed):
    """Twenty depots, each with five towns of its own. Each storm needs and destroys all that the one
    before it does, and a little more, so the storms' losses come in that order whatever is stored."""
    rng = random.Random(seed)
    depots = [{"name": f"Depot {i}", "space": rng.randint(40, 120)} for i in range(20)]
    towns = [f"Town {i}" for i in range(100)]
    roads = [
        {"name": f"Road {i}", "between": [f"Depot {i // 5}", town], "cost": rng.randint(0, 900)}
        for i, town in enumerate(towns)
    ]
    needs = {town: Counter() for town in towns}
    scenarios, washed_out, lost = [], [], []
    for rank in range(60):
        for town in towns:
            needs[town].update(rng.choices(["water", "food"], k=rng.randint(0, 2)))
        washed_out += [r["name"] for r in roads if r["name"] not in washed_out and rng.random() < 0.003]
        lost += [d["name"] for d in depots if d["name"] not in lost and rng.random() < 0.002]
        scenarios.append({
            "name": f"Storm {rank}",
            "weight": rng.randint(1, 70 - rank),
            "needs": {town: dict(each) for town, each in needs.items()},
            "washed_out_roads": list(washed_out),
            "lost_depots": list(lost),
        })
    return {
        "budget": rng.randint(150_000, 300_000),
        "supplies": [
            {"name": "water", "cost": 200, "shortage_cost": 1500},
            {"name": "food", "cost": 300, "shortage_cost": 1900},
        ],
        "depots": depots,
        "towns": towns,
        "roads": roads,
        "scenarios": scenarios,
    }
