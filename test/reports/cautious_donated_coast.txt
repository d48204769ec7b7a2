Optimal plan: its cost bounds agree within the tolerance.

Pallets per depot
Depot          water  food  medicine  Total  Space
Docks              0     0         0      0    480
Fairground        85    28         7    120    280
Airfield          90    45        12    147    440
Island School     65     0         0     65    100
All depots       240    73        19    332  1,300

Pallets short, by scenario
Scenario         Chance  water  food  medicine        Loss
Quiet season     45.00%      0     0         0        0.00
Tropical storm   30.00%      0     0         0    5,370.00
River flood      15.00%      0     0         0   22,875.00
Hurricane         8.00%      0     9         2  102,450.00
Major hurricane   2.00%     22    11         3  240,150.00

Cost
Purchases, from a budget of 150,000.00   111,300.00
Average loss                              18,041.25
Average loss in the worst 2%             240,150.00
Blended loss, 0% average and 100% worst  240,150.00
Purchases and blended loss               351,450.00

Bounds after 12 rounds
This plan costs              351,450.00
No plan costs less than      351,450.00
Another could save at most         0.00
Gap, with a tolerance of 0%          0%
