Optimal plan: its cost bounds agree within the tolerance.

What to do
Buy 10 water for Hill

Cost
Purchases                                       1,000.00
Moves                                               0.00
Purchases and moves, from a budget of 3,000.00  1,000.00
Average loss                                      714.00
Average loss in the worst 10%                   3,900.00
Blended loss, 50% average and 50% worst         2,307.00
Purchases, moves and blended loss               3,307.00
Changing nothing would cost                     6,475.00
