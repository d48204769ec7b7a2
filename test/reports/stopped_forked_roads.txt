Best plan so far: the search stopped before its cost bounds met.

Pallets per depot
Depot       water  Total  Space
Hill            6      6     10
Quay            0      0      5
All depots      6      6     15

What to do
Nothing.

Pallets short, by scenario
Scenario  Chance  water      Loss
Calm      60.00%      0      0.00
Gale      30.00%      0      8.00
Surge     10.00%      2  1,180.00
Tsunami    0.00%      8  4,000.00

Cost
Purchases                                       0.00
Moves                                           0.00
Purchases and moves, from a budget of 0.00      0.00
Average loss                                  120.43
Average loss in the worst 10%               1,180.29
Blended loss, 50% average and 50% worst       650.36
Purchases, moves and blended loss             650.36
Changing nothing would cost                   650.36

Bounds after 0 rounds
This plan costs                 650.36
No plan costs less than           0.00
Another could save at most      650.36
Gap, with a tolerance of 0.01%    100%

Deliveries in Calm
Nothing is needed.

Deliveries in Gale
Harbor  water  4  from Hill by Steps, Dock Street

Deliveries in Surge
Harbor  water  6  from Hill by Lane, Coast Road
Harbor  water  2  short

Deliveries in Tsunami
Harbor  water  8  short
