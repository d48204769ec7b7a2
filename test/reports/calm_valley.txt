Optimal plan: its cost bounds agree within the tolerance.

Pallets per depot
Depot       water  Total  Space
Bridge          0      0      8
Ridge           0      0      6
All depots      0      0     14

Pallets short, by scenario
Scenario   Chance  water  Loss
Calm      100.00%      0  0.00

Cost
Purchases, from a budget of 1,100.00     0.00
Average loss                             0.00
Average loss in the worst 10%            0.00
Blended loss, 50% average and 50% worst  0.00
Purchases and blended loss               0.00

Bounds after 0 rounds
This plan costs                 0.00
No plan costs less than         0.00
Another could save at most      0.00
Gap, with a tolerance of 0.01%    0%
