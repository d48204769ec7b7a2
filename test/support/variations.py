"""Varies a problem. Each variation returns a new one, and leaves its argument as it was."""
import random

MOST_PALLETS = 10**9


def donated(problem, supply_count=None):
    """The first few supplies are free, or all of them if no count is given."""
    free = problem["supplies"][:supply_count]
    supplies = [{**supply, "cost": 0} for supply in free] + problem["supplies"][len(free):]
    return {**problem, "supplies": supplies}


def roomy(problem, times):
    """The depots are this many times as large."""
    depots = [{**depot, "space": min(times * depot["space"], MOST_PALLETS)} for depot in problem["depots"]]
    return {**problem, "depots": depots}


def dear(problem, shortage_cost):
    """Nobody should go short, and there's the money and the space to see to that."""
    supplies = [{**supply, "shortage_cost": shortage_cost} for supply in problem["supplies"]]
    return roomy({**problem, "budget": 10 * problem["budget"], "supplies": supplies}, 3)


def stocked(problem, move_cost):
    """Each depot is already partly filled, with no thought for the storms. Nothing can be moved if
    the cost is None."""
    rng = random.Random(2)

    def filled(depot):
        shares = {supply["name"]: rng.random() for supply in problem["supplies"]}
        total = depot["space"] * rng.uniform(0.3, 1)
        on_hand = {name: int(total * share / sum(shares.values())) for name, share in shares.items()}
        return {**depot, "on_hand": on_hand}

    varied = {**problem, "depots": [filled(depot) for depot in problem["depots"]]}
    return varied if move_cost is None else {**varied, "move_cost": move_cost}


def airlifted(problem, airlift_cost):
    """Pallets can be flown, unless the cost is None."""
    return problem if airlift_cost is None else {**problem, "airlift_cost": airlift_cost}
