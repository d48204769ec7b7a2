Optimal plan: its cost bounds agree within the tolerance.

What to do
Release 3 water from Ridge
Release 1 food from Ridge

Cost
Purchases                                       0.00
Moves                                           0.00
Purchases and moves, from a budget of 0.00      0.00
Average loss                                2,000.00
Average loss in the worst 10%               2,000.00
Blended loss, 50% average and 50% worst     2,000.00
Purchases, moves and blended loss           2,000.00
Changing nothing would cost                 2,000.00
