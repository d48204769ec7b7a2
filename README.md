# relief

`relief` is a command that decides where to store relief supplies before anyone knows which disaster will come. It's for the planners of an emergency agency who have to fill their depots before the storm season.

You describe your depots, any stock that they hold, your supplies, the roads and a budget. You also list scenarios, each of which is one way that the season might go. The program tells you how many pallets to put in each depot, what to release, move and buy, and what would run short in each scenario. It also says how far its plan might be from the best possible.

## Making a plan

From the top of this project, build the program:

    stet build -o tmp/relief

Then give it a problem file, such as this example:

    tmp/relief examples/coast.json

```
Optimal plan: its cost bounds agree within the tolerance.

Pallets per depot
Depot          water  food  medicine  Total  Space
Docks              0     0         0      0    120
Fairground        50    15         5     70     70
Airfield          79    27         4    110    110
Island School     18     5         2     25     25
All depots       147    47        11    205    325

Pallets short, by scenario
Scenario         Chance  water  food  medicine        Loss
Quiet season     45.00%      0     0         0        0.00
Tropical storm   30.00%      0     0         0    5,610.00
River flood      15.00%      0     0         0   28,675.00
Hurricane         8.00%      0     4         0   41,735.00
Major hurricane   2.00%     38    42        13  649,380.00

Cost
Purchases, from a budget of 150,000.00   120,150.00
Average loss                              22,310.65
Average loss in the worst 10%            163,264.00
Blended loss, 50% average and 50% worst   92,787.33
Purchases and blended loss               212,937.33

Bounds after 12 rounds
This plan costs                 212,937.33
No plan costs less than         212,937.33
Another could save at most            0.00
Gap, with a tolerance of 0.01%          0%
```

The first table is the plan, and the second says what would happen to it in each scenario. The last two use these terms:
- A scenario's **loss** is the cost of its deliveries, plus the `shortage_cost` of each pallet that's needed and doesn't arrive.
- A plan's **cost** is its purchases and moves plus a blend of two averages. One is the loss over all scenarios, and the other is the loss over only the worst of them, which is known as the conditional value at risk. The program looks for the plan with the lowest cost.
- The program searches in **rounds**, each of which tries some stock against every scenario.
- The **bounds** say how far the search has got. The upper bound is the cost of the plan that's shown, and no plan costs less than the lower bound. The **gap** is their difference as a share of the plan's cost. The plan is called **optimal** if the gap is within the tolerance.

A pallet is **idle** if, without it, no scenario's loss would be any greater. A reported plan has none, whatever its supplies cost and whether or not the search finished, so donated stock can be given a cost of 0. Every scenario counts for this, even if you plan only for the worst.

## Options

| Option | Default | What it does |
|-|-|-|
| `--caution PERCENT` | 50 | Sets how much the worst losses count in the blend. 0 plans for the average, and 100 only for the worst. |
| `--worst PERCENT` | 10 | Sets how much of the scenarios' weight counts as the worst. |
| `--tolerance PERCENT` | 0.01 | Sets the largest gap that counts as optimal. With 0, the bounds have to agree to the cent. |
| `--time-limit TIME` | 60s | Stops the search after this long, even partway through a round, and reports the best plan so far. |
| `--rounds N` | | Stops the search after N rounds, and reports the best plan so far. |
| `--deliveries` | | Also lists each scenario's deliveries, routes and shortages, by town. |
| `--orders` | | Prints only a page for the warehouse, with the headline, what to do and the cost. It can't be given with `--deliveries`. |
| `--progress` | | Prints the bounds on standard error as they move. |

For example, this plans for the average loss alone, lists the deliveries and shows the search's progress:

    tmp/relief examples/coast.json --caution 0 --deliveries --progress

The program exits with 0 for an optimal plan, 1 for a plan whose bounds haven't met, 2 for bad input and 3 if the output was lost.

## The problem file

The problem is written in JSON. It's read from a file, or from standard input if you give `-` as the file's name. This is examples/harbor.json:

```json
{
  "budget": 3000,
  "supplies": [{"name": "water", "cost": 100, "shortage_cost": 500}],
  "depots": [{"name": "Quay", "space": 20}, {"name": "Hill", "space": 15}],
  "towns": ["Harbor"],
  "roads": [
    {"name": "Dock Street", "between": ["Quay", "Harbor"], "cost": 5},
    {"name": "Hill Road", "between": ["Hill", "Harbor"], "cost": 40}
  ],
  "scenarios": [
    {"name": "Gale", "weight": 0.9, "needs": {"Harbor": {"water": 10}}},
    {"name": "Surge", "weight": 0.1, "needs": {"Harbor": {"water": 18}}, "lost_depots": ["Quay"]}
  ]
}
```

- The `budget` limits only what's bought and moved before the season. It doesn't cover deliveries.
- All costs are for one pallet, with up to two decimal places. `space` and `needs` are in whole pallets.
- A road joins any two depots or towns, both ways, and its `cost` is 0 if it's left out. A route can take several roads. For a junction, list a town that has no needs.
- A scenario's `weight` says how likely it is. Weights are relative, so they needn't add up to 1. They're above 0, with up to six decimal places.
- A scenario may list `washed_out_roads` and `lost_depots` by name. No route passes through a lost depot, so if a depot only stands beside a through road, give it a short road of its own.

### Stock on hand

A depot may have `"on_hand": {"water": 12}`, in whole pallets that fit its space. The file may have a `"move_cost"`, which is the price of taking one pallet from any depot to any other before the season, whatever the roads. With 0, moves are free, and without it, nothing is moved.

Each pallet on hand is kept, moved once or released, which means that the agency gives it up. Keeping and releasing cost nothing and earn nothing, and moves share the budget with purchases. A depot keeps its own pallets first. What it lacks is moved from depots that have more than planned, unless buying is cheaper, and the rest is bought. Idle pallets are released unless another depot can use them. But a pallet that would lower any scenario's loss is never released while its depot has room.

If anything is on hand, the report has a part headed "What to do", and more rows under "Cost". `--orders` prints just those. Here is that page for the harbor, with 12 pallets of water at the quay, a `move_cost` of 30 and a budget of 559.99:

    tmp/relief examples/stocked_harbor.json --orders

```
Optimal plan: its cost bounds agree within the tolerance.

What to do
Move 12 water from Quay to Hill
Buy 1 water for Hill

Cost
Purchases                                       100.00
Moves                                           360.00
Purchases and moves, from a budget of 559.99    460.00
Average loss                                    662.00
Average loss in the worst 10%                 3,020.00
Blended loss, 50% average and 50% worst       1,841.00
Purchases, moves and blended loss             2,301.00
Changing nothing would cost                   4,972.50
```

### Flights

The file may have an `"airlift_cost"`, which is the price of flying one pallet from a depot straight to any town, in any scenario. With 0, flights are free, and without it, nothing is flown. There's no limit on how many pallets fly, and they need no road. But a lost depot's stock is lost with it, so nothing is flown from there.

A pallet goes by road if an open route from its depot costs no more than the flight, and is otherwise flown, unless its shortage would cost less. A flight counts in its scenario's loss like any other delivery, and not against the budget.

In this example, the surge washes out the causeway to an island:

    tmp/relief examples/gull_island.json --deliveries

Its report ends like this:

```
Deliveries in Gale
Gull Island  water  2  from Hill by Hill Road, Causeway
Harbor       water  6  from Hill by Hill Road

Deliveries in Surge
Gull Island  water   7  flown from Hill
Harbor       water  10  from Hill by Hill Road
```

## How long it takes

These times were measured on generated regions, on four cores and with no options.

| Region | Time to an optimal plan |
|-|-|
| The coast example with up to nine supplies | Usually under a second, and at most a few |
| 20 depots, 100 towns, 4 supplies and 100 scenarios | Under a second |
| 30 depots, 150 towns, 5 supplies and 400 scenarios | 1 to 10 seconds, also with stock on hand, flights, donated supplies, ample space or dear shortages |
| 50 depots, 300 towns, 5 supplies and 1,000 scenarios | About 25 seconds |

These kinds of problem may take the whole minute, and then end with the best plan so far:
- **Towns need only about ten pallets of a supply.** With 30 depots, the bounds were then 0.02% apart or less.
- **Only the very worst storms count,** as with `--caution 100` and a `--worst` of 1 or less.
- **The region is as large as 100 depots and 20 supplies.** After a minute, the bounds were 3% apart with nothing on hand. With stock and moves they were 64% apart, the plan was 7% cheaper than changing nothing, and the program used 700 MB.
- **A few small problems are slow too,** mostly with `--tolerance 0`, a high caution or numbers at the extremes. In a generated mix with many such problems, about 1 in 100 hadn't finished after a second and a half, where most take milliseconds.

The report comes soon after the time limit. It took a second or so for 50 depots and 20 supplies, and about 5 seconds for 100 depots, 20 supplies and 50 scenarios. That wait grows with the region, and was 15 seconds with 200 scenarios.

## What's proved, checked and tested

### Proved

Stet's prover has shown that these hold in any run that gets as far as a report:
- The plan is in whole pallets, fits each depot's space, and keeps its purchases and moves together within the budget. It's the very stock that's priced.
- Carrying out the releases, moves and purchases on the stock on hand gives exactly the plan's stock, and no depot gives up a pallet that it doesn't have. They cost what the plan says is spent, and no other orders lead to that stock for less (`Orders.new` in src/orders.stet).
- The plan never costs more than changing nothing.
- No plan within those limits costs less than the lower bound, whatever it moves, drives over open roads or flies from depots that aren't lost. This holds after every round, so it holds for a search that's stopped (`is_lower_bound` in src/rivals.stet).
- The upper bound is the plan's cost: its purchases and moves, plus the stated blend of its scenarios' losses, rounded up to a cent (`blended_loss` in src/risk.stet). That those losses are right is checked on every run.
- The headline says "Optimal" exactly when the bounds, in whole cents, agree within the tolerance, and the gap is never rounded down. A run that prints a report exits with 0 only if they agree, and never with 1 if they do.
- The search uses the problem that was read, and the caution, worst share and tolerance that were given.

The proofs start once the file has been read, and stop at the numbers that are handed to the report. They rely on Stet's own libraries, such as its shortest paths and big integers. Those about the lower bound and changing nothing also rely on the checks below. They don't say that those checks pass, or that the bounds ever meet.

### Checked on every run

The code that chooses deliveries and finds idle or useful pallets isn't proved. Instead, the program checks the following, and stops before it prints a plan if a check fails. The checks themselves are proved to mean what they say here (`is_possible` in src/response.stet, `has_no_idle_pallet` in src/idle.stet and `releases_nothing_useful` in src/keeping.stet).
- Nothing is driven or flown from a lost depot. Each route leads to its town, and passes no lost depot and no washed-out road. Nothing is flown without an `airlift_cost`.
- No depot sends more than it holds, and each pallet that's needed is delivered or reported as short.
- Each scenario's loss is what those deliveries and shortages cost, with each pallet that's flown at the `airlift_cost`.
- No other way to deliver the plan's stock would lose less, in any scenario.
- The reported plan has no idle pallet: without any one of its pallets, some scenario loses more, however the rest are delivered.
- Leaving out idle pallets adds none anywhere, and changes no scenario's loss.
- No pallet is released where the plan leaves room for it and keeping it would lower some scenario's loss. Keeping such pallets raises no loss, and doesn't raise the cost.

### Only tested

These aren't proved or checked as the program runs, so they rest on the tests:
- The search finishes and finds the best plan. It doesn't always, as "How long it takes" says. Small generated problems, with and without stock on hand and flights, are compared with trying every plan. Problems with 20 depots, 100 towns and 60 scenarios, where each town can be reached from only one depot, are compared to the cent with a best cost that's worked out another way. Generated problems with groups of depots that no road joins, very rare storms, many supplies, donated supplies or dear shortages have to finish within a set number of rounds.
- The search is quick with 30 depots and 400 scenarios. Regions with stock on hand, flights, donated supplies or dear shortages have to be solved within a minute.
- The search stops at the time limit, on a simulated clock and on the real one, and at the limit on rounds. Small generated problems are stopped partway through a round and compared with trying every plan, and regions of up to 100 depots and 20 supplies have to be reported soon after the limit.
- With nothing on hand, the reported plan is the last round's best, less its idle pallets, and the last line of `--progress` has the report's bounds. Small generated problems go through the whole command for this, finished and stopped.
- A pallet goes by road when a flight would cost just the same.
- The right depots give and receive, and a kept pallet stays rather than one that's bought or moved.
- "Changing nothing would cost" isn't too low. The deliveries behind that figure aren't checked.
- The file and the options are read correctly, and the report shows the right headline, orders and numbers. Generated tests carry out the printed "What to do". For large problems, the printed stock, orders, deliveries, shortages, costs and bounds are checked against the file.

## For programmers

### How the search works

The search is Benders decomposition inside branch and bound (src/search.stet). In each round, a simplified problem called the *master* proposes a stock, which may have fractions of a pallet (src/master.stet). Every scenario's deliveries are then solved exactly for that stock (src/season.stet). Each scenario returns a *cut*, which is a lower limit on its loss that says what one more pallet in each depot would have saved. The master knows the scenarios only by those cuts, so its proposals improve as it collects them.

The proposal, rounded to whole pallets, gives an upper bound, and the master gives a lower one. Floating point only makes proposals, and both bounds are worked out in whole numbers.

While fractions remain, the search splits the possible plans in two (src/branching.stet). It can split on a supply's purchases, moves or total, on all that's spent, or on one depot's stock. It can also split on the stock in an *island*, which is a set of depots that a scenario cuts off together, or that reach a town for less than a flight.

On a large problem, the master's proposals swing between far corners. So until the best stock in fractions is nearly known, a round instead tries two stocks near the cheapest so far (src/guide.stet).

After the last round, the best plan is tidied and priced again (src/tidying.stet). Its idle pallets are left out, which leaves its losses the same (src/idle.stet). With stock on hand, the search starts from that stock, and at the end each depot is also offered the pallets that it would give up (src/keeping.stet). The cost can only fall, which may bring the bounds within the tolerance. With 30 depots, 150 towns, 5 supplies and 400 scenarios, leaving out idle pallets takes about a tenth of a second.

### Running the proofs and the tests

    stet prove --thorough
    stet test --thorough --scripts

Each module's tests are beside it in src/, and src/model.tests is the slow model that many of them are compared with. The scripts in test/ run the built program on large problems. They share the problems, the checks of a report and a second way to find the best cost, which are all in test/support/.

The scripts in slow/ draw more regions of those sizes. They take minutes, so `stet test --scripts` doesn't run them. After building the program as above, run them like this:

    PROGRAM=tmp/relief python3 slow/drawn_regions.py
    PROGRAM=tmp/relief python3 slow/drawn_time_limits.py

NOTES.md has the rules that must always hold, and the finer ones that this page leaves out.
