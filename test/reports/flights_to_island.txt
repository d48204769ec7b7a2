Optimal plan: its cost bounds agree within the tolerance.

What to do
Buy 17 water for Hill

Cost
Purchases                                       1,700.00
Moves                                               0.00
Purchases and moves, from a budget of 3,000.00  1,700.00
Average loss                                      504.00
Average loss in the worst 10%                   1,800.00
Blended loss, 50% average and 50% worst         1,152.00
Purchases, moves and blended loss               2,852.00
Changing nothing would cost                     6,475.00
