Optimal plan: its cost bounds agree within the tolerance.

Pallets per depot
Depot       water  Total  Space
Quay            6      6     15
Hill           20     20     20
All depots     26     26     35

Pallets short, by scenario
Scenario  Chance  water    Loss
Gale      90.00%      0  160.00
Surge     10.00%      0  500.00

Cost
Purchases, from a budget of 3,000.00       0.00
Average loss                             194.00
Average loss in the worst 10%            500.00
Blended loss, 50% average and 50% worst  347.00
Purchases and blended loss               347.00

Bounds after 6 rounds
This plan costs                 347.00
No plan costs less than         347.00
Another could save at most        0.00
Gap, with a tolerance of 0.01%      0%
