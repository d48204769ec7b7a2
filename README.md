# relief

Decides where to store relief supplies before knowing which disaster will come. You give it depots, any stock that they hold, supplies, roads, a budget and weighted scenarios. It reports the pallets to put in each depot, what to release, move and buy, what would run short in each scenario, and how far the plan might be from the best possible.

    stet build -o tmp/relief
    tmp/relief examples/coast.json

```
Optimal plan: its cost bounds agree within the tolerance.

Pallets per depot
Depot          water  food  medicine  Total  Space
Docks              0     0         0      0    120
Fairground        50    15         5     70     70
Airfield          79    27         4    110    110
Island School     18     5         2     25     25
All depots       147    47        11    205    325

Pallets short, by scenario
Scenario         Chance  water  food  medicine        Loss
Quiet season     45.00%      0     0         0        0.00
Tropical storm   30.00%      0     0         0    5,610.00
River flood      15.00%      0     0         0   28,675.00
Hurricane         8.00%      0     4         0   41,735.00
Major hurricane   2.00%     38    42        13  649,380.00

Cost
Purchases, from a budget of 150,000.00   120,150.00
Average loss                              22,310.65
Average loss in the worst 10%            163,264.00
Blended loss, 50% average and 50% worst   92,787.33
Purchases and blended loss               212,937.33

Bounds after 12 rounds
This plan costs                 212,937.33
No plan costs less than         212,937.33
Another could save at most            0.00
Gap, with a tolerance of 0.01%          0%
```

## What it minimizes

A scenario's **loss** is the cost of its deliveries, plus the `shortage_cost` of each pallet that's needed and doesn't arrive. A plan's **cost** is its purchases and moves plus a blend of two averages: the loss over all scenarios, and the loss over only the worst of them (conditional value at risk).

A pallet is **idle** if, without it, no scenario's loss would be any greater. A reported plan has none, whatever its supplies cost and whether or not the search finished, so donated stock can be given a cost of 0. Every scenario counts for this, whatever the caution.

| Option | Default | Meaning |
|-|-|-|
| `--caution PERCENT` | 50 | How much the worst losses count. 0 plans for the average, and 100 only for the worst |
| `--worst PERCENT` | 10 | How much of the scenarios' weight counts as the worst |
| `--tolerance PERCENT` | 0.01 | The largest gap, as a share of the plan's cost, that counts as optimal. 0 means to the cent |
| `--time-limit TIME` | 60s | Stop the search after this long, even partway through a round, and report the best plan so far |
| `--rounds N` | | Stop after N rounds, and report the best plan so far |
| `--deliveries` | | Also list each scenario's deliveries, routes and shortages, by town |
| `--orders` | | Print only a page for the warehouse: the headline, what to do and the cost. It can't be given with `--deliveries` |
| `--progress` | | Print the bounds on standard error as they move |

    tmp/relief examples/coast.json --caution 0 --deliveries --progress

It exits with 0 for an optimal plan, 1 for a plan whose bounds haven't met, 2 for bad input and 3 if the output was lost.

## The problem file

It's JSON, read from a file or, with `-`, from standard input. This is examples/harbor.json:

```json
{
  "budget": 3000,
  "supplies": [{"name": "water", "cost": 100, "shortage_cost": 500}],
  "depots": [{"name": "Quay", "space": 20}, {"name": "Hill", "space": 15}],
  "towns": ["Harbor"],
  "roads": [
    {"name": "Dock Street", "between": ["Quay", "Harbor"], "cost": 5},
    {"name": "Hill Road", "between": ["Hill", "Harbor"], "cost": 40}
  ],
  "scenarios": [
    {"name": "Gale", "weight": 0.9, "needs": {"Harbor": {"water": 10}}},
    {"name": "Surge", "weight": 0.1, "needs": {"Harbor": {"water": 18}}, "lost_depots": ["Quay"]}
  ]
}
```

- All costs are for one pallet, with up to two decimal places. `space` and `needs` are in whole pallets.
- A road joins any two depots or towns, both ways, and its `cost` is 0 if it's left out. A route can take several roads. For a junction, list a town that has no needs.
- Weights are relative, so they needn't add up to 1. They're above 0, with up to six decimal places.
- A scenario may list `washed_out_roads` and `lost_depots` by name.

## Stock on hand

A depot may have `"on_hand": {"water": 12}`, in whole pallets that fit its space. The file may have a `"move_cost"`, which is the price of taking one pallet from any depot to any other before the season, whatever the roads. Without it, nothing is moved.

Each pallet on hand is kept, moved once or released. Keeping and releasing are free, and moves share the budget with purchases. A depot keeps its own pallets first. What it lacks is moved from depots that have more than planned, unless buying is cheaper, and the rest is bought. Idle pallets are released, but one that would lower any scenario's loss never is while its depot has room.

If anything is on hand, the report has a part headed "What to do", and more rows under "Cost". This is `--orders` for the harbor, with 12 water at the quay, a `move_cost` of 30 and a budget of 559.99:

```
Optimal plan: its cost bounds agree within the tolerance.

What to do
Move 12 water from Quay to Hill
Buy 1 water for Hill

Cost
Purchases                                       100.00
Moves                                           360.00
Purchases and moves, from a budget of 559.99    460.00
Average loss                                    662.00
Average loss in the worst 10%                 3,020.00
Blended loss, 50% average and 50% worst       1,841.00
Purchases, moves and blended loss             2,301.00
Changing nothing would cost                   4,972.50
```

## Flights

The file may have an `"airlift_cost"`, which is the price of flying one pallet from a depot straight to any town, in any scenario. With 0, flights are free, and without it, nothing is flown. There's no limit on how many pallets fly, and they need no road. But a lost depot's stock is lost with it, so nothing is flown from there.

A pallet goes by road if an open route from its depot costs no more than the flight, and is otherwise flown, unless its shortage would cost less. A flight counts in its scenario's loss like any other delivery, and not against the budget. `--deliveries` lists it like this:

    Gull Island  water  4  flown from Hill

## How it works

It uses Benders decomposition inside branch and bound (src/search.stet). In each round, a master problem proposes stock, and every scenario's deliveries are solved exactly. Each scenario returns a *cut*, which says what one more pallet in each depot would have saved, and the master learns from those. The proposal, rounded to whole pallets, gives an upper bound, and the master gives a lower one. While fractions remain, the search splits on a supply's purchases, moves or total, on all that's spent, on one depot's stock, or on the total in depots that a scenario cuts off together, or that reach a town for less than a flight. Floating point only makes proposals: both bounds are worked out in whole numbers.

On a large problem, the master's proposals swing between far corners. So until the best stock in fractions is nearly known, a round instead tries two stocks near the cheapest so far (src/guide.stet).

After the last round, the best plan's idle pallets are left out (src/idle.stet) and it's priced again. Its losses stay the same, and its cost can only fall, which may bring the bounds within the tolerance. With 30 depots, 150 towns, 5 supplies and 400 scenarios, that takes about a tenth of a second. With stock on hand, the search starts from that stock, and at the end each depot is also offered the pallets that it would give up (src/keeping.stet).

## How long it takes

These are for generated regions, on four cores and with no options.

| Region | Time to an optimal plan |
|-|-|
| The coast example with up to nine supplies | Usually under a second, and at most a few |
| 20 depots, 100 towns, 4 supplies and 100 scenarios | Under a second |
| 30 depots, 150 towns, 5 supplies and 400 scenarios | 1 to 10 seconds, also with stock on hand, flights, donated supplies, ample space or dear shortages |
| 50 depots, 300 towns, 5 supplies and 1,000 scenarios | About 25 seconds |

These kinds may take the whole minute, and end with the best plan so far:
- **Towns need only about ten pallets of a supply.** With 30 depots, the bounds were then 0.02% apart or less.
- **`--caution 100` with a `--worst` of 1 or less.**
- **100 depots and 20 supplies.** After a minute, the bounds were 3% apart with nothing on hand. With stock and moves they were 64% apart, the plan was 7% cheaper than changing nothing, and it took 700 MB.
- **A few small problems,** mostly with `--tolerance 0`, a high caution or numbers at the extremes. In a generated mix with many such, about 1 in 100 hadn't finished after a second and a half, where most take milliseconds.

The report comes soon after the time limit: within a second or so for 50 depots and 20 supplies, and about 5 seconds for 100 depots, 20 supplies and 50 scenarios. That wait grows with the region, and was 15 seconds with 200 scenarios.

## What's proved, checked and tested

**Proved,** for any run that gets as far as a report
- The plan is in whole pallets, fits each depot's space, and keeps its purchases and moves together within the budget. It's the very stock that's priced.
- Carrying out the releases, moves and purchases on the stock on hand gives exactly the plan's stock, and no depot gives up a pallet that it doesn't have. They cost what the plan says is spent, and no other orders lead to that stock for less (`Orders.new` in src/orders.stet).
- The plan never costs more than changing nothing.
- No plan within those limits costs less than the lower bound, whatever it moves, drives over open roads or flies from depots that aren't lost. This holds after every round, so it holds for a search that's stopped (`is_lower_bound` in src/rivals.stet).
- The upper bound is the plan's cost: its purchases and moves, plus the stated blend of its scenarios' losses, rounded up to a cent (`blended_loss` in src/risk.stet). That those losses are right is checked on every run.
- The headline says "Optimal" exactly when the bounds, in whole cents, agree within the tolerance, and the gap is never rounded down. A run that prints a report exits with 0 only if they agree, and never with 1 if they do.
- The search uses the problem that was read, and the caution, worst share and tolerance that were given.

The proofs start once the file has been read, and stop at the numbers that are handed to the report. They rely on Stet's own libraries, such as its shortest paths and big integers. Those about the lower bound and changing nothing also rely on the checks below. They don't say that those checks pass, or that the bounds ever meet.

**Checked on every run,** where a failure stops the program before it prints a plan. The code that chooses deliveries and finds idle or useful pallets isn't proved, but these checks are proved to mean what they say here (`is_possible` in src/response.stet, `has_no_idle_pallet` in src/idle.stet and `releases_nothing_useful` in src/keeping.stet).
- Nothing is driven or flown from a lost depot. Each route leads to its town, and passes no lost depot and no washed-out road. Nothing is flown without an `airlift_cost`.
- No depot sends more than it holds, and each pallet that's needed is delivered or reported as short.
- Each scenario's loss is what those deliveries and shortages cost, with each pallet that's flown at the `airlift_cost`.
- No other way to deliver the plan's stock would lose less, in any scenario.
- The reported plan has no idle pallet: without any one of its pallets, some scenario loses more, however the rest are delivered.
- Leaving out idle pallets adds none anywhere, and changes no scenario's loss.
- No pallet is released where the plan leaves room for it and keeping it would lower some scenario's loss. Keeping such pallets raises no loss, and doesn't raise the cost.

**Only tested**
- That the search finishes and finds the best plan. It doesn't always, as "How long it takes" says. Small generated problems, with and without stock on hand and flights, are compared with trying every plan. Problems with 20 depots, 100 towns and 60 scenarios, where each town can be reached from only one depot, are compared to the cent with a best cost that test/support/island_model.py works out another way. Generated islands, very rare storms, coasts with many supplies, and regions with donated supplies or dear shortages have to finish within a set number of rounds.
- Speed, with 30 depots and 400 scenarios. Regions with stock on hand, flights, donated supplies or dear shortages have to be solved within a minute.
- The time limit, on a simulated clock and on the real one, and the limit on rounds. Small generated problems are stopped partway through a round and compared with trying every plan, and regions of up to 100 depots and 20 supplies have to be reported soon after the limit.
- That with nothing on hand, the reported plan is the last round's best, less its idle pallets, and that the last line of `--progress` has the report's bounds. Small generated problems go through the whole command for this, finished and stopped.
- That a pallet goes by road when a flight would cost just the same.
- Which depots give and receive, and that a kept pallet stays rather than one that's bought or moved.
- That "Changing nothing would cost" isn't too low, since the deliveries behind it aren't checked.
- Reading the file and the options, and putting the headline, the orders and the numbers into the report. Generated tests carry out the printed "What to do". test/support/checks.py checks the stock, orders, deliveries, shortages, costs and bounds that are printed for large problems against their files.

The scripts in slow/ draw more regions of those sizes. They take minutes, so `stet test --scripts` doesn't run them. Run each with the built program's path in `PROGRAM`.
