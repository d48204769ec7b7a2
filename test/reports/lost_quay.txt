Optimal plan: its cost bounds agree within the tolerance.

What to do
Release 8 water from Quay

Cost
Purchases                                       0.00
Moves                                           0.00
Purchases and moves, from a budget of 0.00      0.00
Average loss                                  945.00
Average loss in the worst 10%               9,000.00
Blended loss, 50% average and 50% worst     4,972.50
Purchases, moves and blended loss           4,972.50
Changing nothing would cost                 4,972.50
