Optimal plan: its cost bounds agree within the tolerance.

What to do
Release 2 water from Hill

Cost
Purchases                                       0.00
Moves                                           0.00
Purchases and moves, from a budget of 0.00      0.00
Average loss                                  504.00
Average loss in the worst 10%               1,800.00
Blended loss, 50% average and 50% worst     1,152.00
Purchases, moves and blended loss           1,152.00
Changing nothing would cost                 1,152.00
