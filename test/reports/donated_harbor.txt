Optimal plan: its cost bounds agree within the tolerance.

Pallets per depot
Depot       water  Total  Space
Quay           10     10     20
Hill           15     15     15
All depots     25     25     35

Pallets short, by scenario
Scenario  Chance  water      Loss
Gale      90.00%      0     50.00
Surge     10.00%      3  2,100.00

Cost
Purchases, from a budget of 3,000.00         0.00
Average loss                               255.00
Average loss in the worst 10%            2,100.00
Blended loss, 50% average and 50% worst  1,177.50
Purchases and blended loss               1,177.50

Bounds after 6 rounds
This plan costs                 1,177.50
No plan costs less than         1,177.50
Another could save at most          0.00
Gap, with a tolerance of 0.01%        0%
