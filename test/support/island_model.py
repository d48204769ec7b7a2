"""Works out the best cost of `problems.islands` by another method than the program's."""
import math
from fractions import Fraction
from operator import add

from .arithmetic import in_cents, worst_weights


def island_losses(problem, depot, supply, counts):
    """What an island loses on one supply, for each number of pallets that it could store. `counts`
    says how much each storm counts. The nearest towns are served first."""
    roads = [road for road in problem["roads"] if road["between"][0] == depot["name"]]
    losses = [0] * (depot["space"] + 1)
    for storm, count in zip(problem["scenarios"], counts):
        loss, savings = 0, []
        for road in sorted(roads, key=lambda road: road["cost"]):
            need = storm["needs"][road["between"][1]].get(supply["name"], 0)
            loss += need * supply["shortage_cost"]
            if depot["name"] not in storm["lost_depots"] and road["name"] not in storm["washed_out_roads"]:
                savings += [supply["shortage_cost"] - road["cost"]] * need
        for pallets in range(len(losses)):
            losses[pallets] += count * (loss - sum(savings[:pallets]))
    return losses


def best_cost_of_islands(problem, caution, worst):
    """Only the budget ties the islands together, so this is a knapsack problem, in hundreds."""
    weights = [storm["weight"] for storm in problem["scenarios"]]
    counts = [
        (1 - caution) * weight / sum(weights) + caution * as_worst
        for weight, as_worst in zip(weights, worst_weights(range(len(weights)), weights, worst))
    ]
    scale = math.lcm(*[count.denominator for count in counts])
    counts = [int(count * scale) for count in counts]

    least = [0] * (problem["budget"] // 100 + 1)  # for the islands so far, by the most that's spent
    for depot in problem["depots"]:
        water, food = [island_losses(problem, depot, supply, counts) for supply in problem["supplies"]]
        here = [math.inf] * (3 * depot["space"] + 1)  # by what's spent
        for w in range(depot["space"] + 1):
            for f in range(depot["space"] + 1 - w):
                spent = 2 * w + 3 * f
                here[spent] = min(here[spent], 100 * spent * scale + water[w] + food[f])
        least = [min(map(add, here, least[most::-1])) for most in range(len(least))]
    return in_cents(Fraction(least[-1], scale))
