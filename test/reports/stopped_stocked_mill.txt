Best plan so far: the search stopped before its cost bounds met.

What to do
Release 2 water from Quay
Release 2 food from Mill

Cost
Purchases                                           0.00
Moves                                               0.00
Purchases and moves, from a budget of 3,000.00      0.00
Average loss                                      738.70
Average loss in the worst 10%                   2,590.00
Blended loss, 50% average and 50% worst         1,664.35
Purchases, moves and blended loss               1,664.35
Changing nothing would cost                     1,664.35
