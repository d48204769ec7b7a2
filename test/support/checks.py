"""Checks a printed report against its problem, from the text alone."""
import math
import re
from collections import Counter
from fractions import Fraction
from operator import mul

from .arithmetic import in_cents, worst_weights
from .program import Options, number, parse_report, run


def check(problem, is_optimal, most_seconds=None, **settings):
    """Runs the program with the `Options` in `settings`, and checks its exit code and its report.
    Returns the lower and upper bounds."""
    options = Options(**settings)
    outcome = run(problem, options, most_seconds)
    assert outcome.returncode == (0 if is_optimal else 1), outcome.stderr

    is_stocked = any(any(depot.get("on_hand", {}).values()) for depot in problem["depots"])
    report = parse_report(outcome.stdout, has_orders=is_stocked)
    return check_report(problem, options, report, is_optimal)


def expect_optimal(problem, known_cost=None, rounds=None):
    """The plan has to be optimal within the default minute. If some plan is known to cost
    `known_cost`, the lower bound can't be above that."""
    lower, _ = check(problem, is_optimal=True, time_limit="1m", rounds=rounds)
    assert known_cost is None or lower <= known_cost


def check_report(problem, options, report, is_optimal):
    stock = check_stock(problem, report.depots)
    spent, cost_rows = check_spending(problem, stock, report.to_do, report.costs)
    losses = check_scenarios(problem, stock, report.deliveries, report.scenarios)
    cost = check_costs(problem, options, spent, losses, cost_rows)
    lower, upper = check_bounds(cost, report.bounds)

    do_bounds_agree = upper - lower <= upper * number(options.tolerance) / 100
    assert report.headline.startswith("Optimal") == is_optimal == do_bounds_agree
    return lower, upper


def check_stock(problem, rows):
    """Checks the table of pallets per depot. Returns the pallets, by depot and supply."""
    *depot_rows, total_row = rows
    stock = {}
    for depot, row in zip(problem["depots"], depot_rows, strict=True):
        held = [int(cell.replace(",", "")) for cell in row[1:-2]]
        assert row[0] == depot["name"] and min(held) >= 0 and sum(held) <= depot["space"]
        assert [number(cell) for cell in row[-2:]] == [sum(held), depot["space"]]
        for supply, pallets in zip(problem["supplies"], held, strict=True):
            stock[depot["name"], supply["name"]] = pallets

    columns = zip(*[map(number, row[1:]) for row in depot_rows])
    assert [number(cell) for cell in total_row[1:]] == [sum(column) for column in columns]
    return stock


def check_spending(problem, stock, to_do, cost_rows):
    """Checks the budget, and any orders with the rows that they add under "Cost". Returns what's
    spent, and the other rows."""
    if to_do is None:
        costs = {supply["name"]: supply["cost"] for supply in problem["supplies"]}
        spent = sum(pallets * costs[supply] for (_, supply), pallets in stock.items())
    else:
        carried_out, purchases, moves = carry_out(problem, to_do)
        assert carried_out == stock and [number(row[1]) for row in cost_rows[:2]] == [purchases, moves]
        assert number(cost_rows[-2][1]) <= number(cost_rows[-1][1])  # It's no dearer than changing nothing.
        spent, cost_rows = purchases + moves, cost_rows[2:-1]

    assert spent <= problem["budget"]
    return spent, cost_rows


def carry_out(problem, lines):
    """Does what the lines say to the stock on hand. Returns the stock, and what the purchases and
    the moves cost."""
    costs = {supply["name"]: supply["cost"] for supply in problem["supplies"]}
    own = {(d["name"], s): d.get("on_hand", {}).get(s, 0) for d in problem["depots"] for s in costs}
    stock, purchases, moves = dict(own), 0, 0
    for line in [line for line in lines if line != "Nothing."]:
        pattern = "(Release|Move|Buy) ([0-9,]+) (.+?)(?: from (.+?))?(?: (?:to|for) (.+))?"
        verb, cell, supply, giver, receiver = re.fullmatch(pattern, line).groups()
        pallets = number(cell)
        if verb != "Buy":
            own[giver, supply] -= pallets
            stock[giver, supply] -= pallets
        if verb != "Release":
            stock[receiver, supply] += pallets
        purchases += pallets * costs[supply] if verb == "Buy" else 0
        moves += pallets * problem["move_cost"] if verb == "Move" else 0
    assert min(own.values()) >= 0
    return stock, purchases, moves


def check_scenarios(problem, stock, delivery_tables, summaries):
    """Returns each scenario's loss."""
    losses, sent = zip(*[
        check_scenario(problem, scenario, stock, rows, summary)
        for scenario, rows, summary in zip(problem["scenarios"], delivery_tables, summaries, strict=True)
    ])

    # A pallet that no scenario sends is idle, so some scenario has to empty each slot.
    assert all(max(each[slot] for each in sent) == pallets for slot, pallets in stock.items())
    return losses


def check_scenario(problem, scenario, stock, rows, summary):
    """Checks a scenario's deliveries and its line in the table of shortages. Returns its loss, and
    what it sends from each slot."""
    roads = {road["name"]: road for road in problem["roads"]}
    shortage_costs = {supply["name"]: supply["shortage_cost"] for supply in problem["supplies"]}
    sent, listed, short, loss = Counter(), Counter(), Counter(), 0
    for town, supply, cell, source in [row for row in rows if row != ["Nothing is needed."]]:
        pallets = number(cell)
        listed[town, supply] += pallets
        if source == "short":
            short[supply] += pallets
            loss += pallets * shortage_costs[supply]
            continue

        if source.startswith("flown from "):
            depot = source.removeprefix("flown from ")
            assert depot not in scenario.get("lost_depots", [])
            sent[depot, supply] += pallets
            loss += pallets * problem["airlift_cost"]
            continue

        place, route = re.fullmatch("from (.*) by (.*)", source).groups()
        sent[place, supply] += pallets
        assert sum(roads[name]["cost"] for name in route.split(", ")) <= problem.get("airlift_cost", math.inf)
        for name in route.split(", "):
            assert place not in scenario.get("lost_depots", [])
            assert name not in scenario.get("washed_out_roads", [])
            ends = roads[name]["between"]
            place = ends[1 - ends.index(place)]
            loss += pallets * roads[name]["cost"]
        assert place == town

    needs = {(town, s): n for town, each in scenario["needs"].items() for s, n in each.items() if n}
    assert dict(listed) == needs
    assert all(pallets <= stock[slot] for slot, pallets in sent.items())
    assert [number(cell) for cell in summary[2:]] == [short[s] for s in shortage_costs] + [loss]
    return loss, sent


def check_costs(problem, options, spent, losses, rows):
    """Returns the plan's cost, rounded up to a cent."""
    weights = [Fraction(str(scenario["weight"])) for scenario in problem["scenarios"]]
    average = sum(map(mul, losses, weights)) / sum(weights)
    worst_average = sum(map(mul, losses, worst_weights(losses, weights, number(options.worst) / 100)))
    blend = average + (worst_average - average) * number(options.caution) / 100
    costs = [spent, average, worst_average, blend, spent + blend]
    assert [number(row[1]) for row in rows] == [in_cents(cost) for cost in costs]
    return in_cents(spent + blend)


def check_bounds(cost, rows):
    upper, lower, saving, gap = [number(row[1]) for row in rows]
    assert upper == cost and 0 <= upper - lower == saving
    assert gap * 10_000 == math.ceil(saving / upper * 1_000_000)
    return lower, upper
