Best plan so far: the search stopped before its cost bounds met.

Pallets per depot
Depot       water  Total  Space
Quay           10     10     20
Hill            6      6     15
All depots     16     16     35

What to do
Release 4 water from Quay

Pallets short, by scenario
Scenario  Chance  water      Loss
Gale      90.00%      0     50.00
Surge     10.00%     12  6,240.00

Cost
Purchases                                           0.00
Moves                                               0.00
Purchases and moves, from a budget of 3,000.00      0.00
Average loss                                      669.00
Average loss in the worst 10%                   6,240.00
Blended loss, 50% average and 50% worst         3,454.50
Purchases, moves and blended loss               3,454.50
Changing nothing would cost                     3,454.50

Bounds after 0 rounds
This plan costs                 3,454.50
No plan costs less than             0.00
Another could save at most      3,454.50
Gap, with a tolerance of 0.01%      100%
