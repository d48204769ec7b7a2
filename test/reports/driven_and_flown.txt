Best plan so far: the search stopped before its cost bounds met.

Pallets per depot
Depot       water  medicine  Total  Space
Hill           12         0     12     20
Clinic          0         2      2      5
All depots     12         2     14     25

What to do
Nothing.

Pallets short, by scenario
Scenario  Chance  water  medicine      Loss
Gale      75.00%      0         0    630.00
Surge     25.00%      3         0  2,720.00

Cost
Purchases                                       0.00
Moves                                           0.00
Purchases and moves, from a budget of 0.00      0.00
Average loss                                1,152.50
Average loss in the worst 10%               2,720.00
Blended loss, 50% average and 50% worst     1,936.25
Purchases, moves and blended loss           1,936.25
Changing nothing would cost                 1,936.25

Bounds after 0 rounds
This plan costs                 1,936.25
No plan costs less than             0.00
Another could save at most      1,936.25
Gap, with a tolerance of 0.01%      100%

Deliveries in Gale
Ford         water  2  from Hill by Hill Road, River Road
Gull Island  water  3  from Hill by Hill Road, Causeway
Peak         water  1  flown from Hill

Deliveries in Surge
Gull Island  medicine  2  flown from Clinic
Gull Island  water     4  flown from Hill
Gull Island  water     3  short
Harbor       water     8  from Hill by Hill Road
