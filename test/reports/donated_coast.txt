Optimal plan: its cost bounds agree within the tolerance.

Pallets per depot
Depot          water  food  medicine  Total  Space
Docks             65     0         0     65    480
Fairground        85    19         5    109    280
Airfield          90    23         4    117    440
Island School     18     9         2     29    100
All depots       258    51        11    320  1,300

Pallets short, by scenario
Scenario         Chance  water  food  medicine        Loss
Quiet season     45.00%      0     0         0        0.00
Tropical storm   30.00%      0     0         0    3,095.00
River flood      15.00%      0     0         0   17,705.00
Hurricane         8.00%      0     0         0   18,440.00
Major hurricane   2.00%     22    42        13  587,750.00

Cost
Purchases, from a budget of 150,000.00    72,300.00
Average loss                              16,814.45
Average loss in the worst 10%            132,302.00
Blended loss, 50% average and 50% worst   74,558.23
Purchases and blended loss               146,858.23

Bounds after 11 rounds
This plan costs              146,858.23
No plan costs less than      146,858.23
Another could save at most         0.00
Gap, with a tolerance of 0%          0%
